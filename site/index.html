<!doctype html>
<html lang="en">
<head>
  <meta charset="utf-8">
  <meta name="viewport" content="width=device-width, initial-scale=1">
  <meta name="description" content="Drop seed crystals from a wandering dropper, and catch the flecks before the flask turns solid.">
  <meta name="theme-color" content="#080d1a">
  <link rel="icon" href="/icon.svg">
  <title>Seeds in the Flask</title>
  %SCRIPTS%
  %STYLES%
</head>
<body></body>
</html>
