// A closer look at a slab from the cabinet.
import icons { Icon }
import widgets/dialog
import widgets/toasts
import ./cabinet
import ./rules/level { Level }
import ./rules/slab { Slab }
import ./sharing { CopyLink, SavePicture }
import ./shelves { SlabPicture }
import ./star { Star }

action discard(level: Level, slab: Slab) {
  overlap if running

  had_star = cabinet.discard(level)
  if await toasts.show_with_button("Discarded {level.title()}.", "Undo") {
    cabinet.restore(level, slab, had_star)
  }
}

pub view Viewer(level: Level, slab: Slab, on.close) {
  <dialog.Dialog class="viewer" aria-label={level.title()} on.close={on.close()}>
    <button class="ghost icon close" aria-label="Close" on.click={on.close()}>
      <Icon name={icons.x}/>
    </button>
    <SlabPicture
      key={slab}
      class="picture"
      slab={slab}
      pixels={1200}
      role="img"
      aria-label="The slab"
    />
    <h2>{level.title()}</h2>
    <p>{slab.summary()}</p>
    <Star level={level}/>
    <div class="choices">
      <SavePicture class="primary" level={level} slab={slab}/>
      <CopyLink level={level}/>
      <button
        class="ghost"
        on.click={
          discard(level, slab)
          on.close()
        }
      >
        <Icon name={icons.trash_2}/>
        "Discard"
      </button>
    </div>
  </dialog.Dialog>
}
