// One drive on the floor, drawn as a gauge.
import ../cluster { Part }
import ../editing
import ../model
import ../outage { is_down }
import ../words { percent }

pub view Bay(part: Part) {
  at = model.placed.position(part.id) else return
  (drive, load) = (model.placed.drives[at], model.placed.loads[at])
  item_gb = model.wanted.item_gb
  rebuilt = max(0, model.damage.recovered.load_of(part.id) - load)

  // Which of a zone's drives stay empty is arbitrary, so each shows an equal share.
  (zone, group) = (drive.zone(model.wanted.level), model.wanted.group_of(drive))
  stranded = percent(model.room.drawn_as_stranded(zone, group), model.room.zones.get(zone) else 0)
  description =
    "{part.name}: {words.copies(load)}, {words.size(load * item_gb)} of {words.size(part.gb)}"

  <button
    id="part-{part.id}"
    class="plain bay"
    class.down={is_down(drive, model.failed)}
    class.traced={model.traced_drives.has(part.id)}
    class.selected={editing.selected?.id == part.id}
    aria-label={description}
    data-tip={description}
    tabindex="-1"
    on.click={editing.select(part.id)}
  >
    <span class="gauge">
      <span class="paint-stranded" style.height="{stranded}%"></span>
      <span class="paint-rebuilt" style.height="{percent(rebuilt * item_gb, part.gb)}%"></span>
      <span class="paint-stored" style.height="{percent(load * item_gb, part.gb)}%"></span>
    </span>
    // A size such as 15.36 leaves no room for its unit.
    <span class="size">
      {words.terabytes(part.gb)} if part.gb % 100 == 0 { "T" }
    </span>
  </button>
}
