// Ways to take a slab, or its flask, away from the page.
import browser
import icons { Icon }
import widgets/toasts
import ./paint/plate { plate }
import ./rules/level { Level }
import ./rules/slab { Slab }

fn save_picture(level: Level, slab: Slab) {
  if plate(level, slab) is some(canvas) and await canvas.blob("image/png") is some(png) {
    Files.download(File([png], "seeds-in-the-flask-{level.slug()}.png", type: "image/png"))
  } else {
    toasts.show("This browser couldn't make the picture.", kind: :error)
  }
}

fn copy_link(level: Level) {
  link = "{window.location.origin}{window.location.pathname}?flask={level.slug()}"
  if await Clipboard.write(link) {
    toasts.show("Copied a link to this flask.")
  } else {
    toasts.show("This browser wouldn't copy it. The link is {link}", kind: :error, duration: 0s)
  }
}

pub view SavePicture(level: Level, slab: Slab, ...button) {
  <button on.click={await save_picture(level, slab)} ...>
    <Icon name={icons.download}/>"Save picture"
  </button>
}

pub view CopyLink(level: Level, ...button) {
  <button on.click={await copy_link(level)} ...><Icon name={icons.link}/>"Copy link"</button>
}
