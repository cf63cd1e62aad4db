{"slabs":{
"1":{"crystals":[{"seed":{"mineral":"ruby","facing":3},"origin":6874,"born":0},{"seed":{"mineral":"sapphire","facing":0},"origin":9504,"born":78}],"flecks":[{"cell":7815,"mineral":"ruby"},{"cell":12175,"mineral":"sapphire"},{"cell":2890,"mineral":"ruby"},{"cell":9290,"mineral":"sapphire"},{"cell":6320,"mineral":"ruby"},{"cell":14280,"mineral":"sapphire"}],"caught":3},
"12":{"crystals":[{"seed":{"mineral":"ruby","facing":5},"origin":10409,"born":0},{"seed":{"mineral":"citrine","facing":2},"origin":8551,"born":54},{"seed":{"mineral":"emerald","facing":2},"origin":11185,"born":108},{"seed":{"mineral":"sapphire","facing":3},"origin":14547,"born":162},{"seed":{"mineral":"amethyst","facing":4},"origin":14697,"born":216},{"seed":{"mineral":"ruby","facing":3},"origin":11620,"born":270}],"flecks":[{"cell":15525,"mineral":"ruby"},{"cell":14425,"mineral":"citrine"},{"cell":9945,"mineral":"emerald"},{"cell":1805,"mineral":"sapphire"},{"cell":4860,"mineral":"amethyst"},{"cell":10390,"mineral":"ruby"},{"cell":6610,"mineral":"citrine"},{"cell":14390,"mineral":"ruby"},{"cell":16545,"mineral":"citrine"},{"cell":8560,"mineral":"emerald"},{"cell":3625,"mineral":"sapphire"},{"cell":4710,"mineral":"amethyst"},{"cell":11940,"mineral":"ruby"},{"cell":11810,"mineral":"citrine"},{"cell":8485,"mineral":"ruby"},{"cell":16700,"mineral":"citrine"},{"cell":11490,"mineral":"emerald"},{"cell":1655,"mineral":"sapphire"},{"cell":6110,"mineral":"amethyst"},{"cell":11930,"mineral":"ruby"},{"cell":9570,"mineral":"citrine"}],"caught":3},
"wild-6":{"crystals":[{"seed":{"mineral":"amethyst","facing":3},"origin":5625,"born":0},{"seed":{"mineral":"ruby","facing":5},"origin":7407,"born":120},{"seed":{"mineral":"sapphire","facing":5},"origin":3872,"born":240},{"seed":{"mineral":"emerald","facing":4},"origin":13576,"born":360},{"seed":{"mineral":"citrine","facing":5},"origin":12020,"born":480}],"flecks":[{"cell":2660,"mineral":"amethyst"},{"cell":6980,"mineral":"ruby"},{"cell":6805,"mineral":"sapphire"},{"cell":13300,"mineral":"emerald"},{"cell":12560,"mineral":"citrine"},{"cell":1515,"mineral":"amethyst"},{"cell":10925,"mineral":"ruby"},{"cell":4715,"mineral":"sapphire"},{"cell":15135,"mineral":"emerald"},{"cell":11870,"mineral":"citrine"},{"cell":9430,"mineral":"amethyst"},{"cell":8535,"mineral":"ruby"},{"cell":9050,"mineral":"sapphire"},{"cell":17390,"mineral":"emerald"},{"cell":14690,"mineral":"citrine"},{"cell":7860,"mineral":"amethyst"},{"cell":10635,"mineral":"ruby"},{"cell":1225,"mineral":"sapphire"},{"cell":11045,"mineral":"emerald"},{"cell":16805,"mineral":"citrine"}],"caught":17}
}}
