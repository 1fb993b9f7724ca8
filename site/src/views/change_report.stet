// What a move or a change of size costs, as a report afterward and as a preview before.
import ../changes { Change }
import ../model
import ../moves { Move }
import ../naming
import ../resizes { Resize }
import ../words

pub view ChangeReport(change: Change) {
  title = if change.kind is :move(_) { "Last move" } else { "Last change of size" }

  <section class="panel" aria-label={title}>
    <h2>{title}</h2>
    <div id="last-move" class="findings" role="status"><Cost change={change}/></div>
    if not change.transfers.is_empty() { <a href="#moved">"See the copies"</a> }
  </section>
}

// The same words describe a change before and after it's made.
pub view Cost(change: Change) {
  match change.kind {
    :move(move) => <MoveCost move={move} change={change}/>
    :resize(resize) => <ResizeCost resize={resize} change={change}/>
  }

  <UsableChange before={change.usable_before} after={change.usable_after}/>
}

view MoveCost(move: Move, change: Change) {
  // The part is named by where it came from, since the arrow says where it goes.
  live names = naming.distinct_names(move.undone_in(model.equipment), :drive)
  (part, zone) = (@names[move.part], model.wanted.level.name)

  if move.parent is some(parent) {
    <p class="hint">"{part} → {model.name_of(parent)}"</p>
  }

  if move.clashes == 0 {
    <p class="finding good">
      <b>
        if change.transfers.is_empty() { "No copies need to move" } else { "No copies clash" }
      </b>
      <span>
        "It carries {words.copies(move.carried)}, and none lands in a {zone} that has its item."
      </span>
    </p>
  } else {
    <p class="finding risky">
      <b>"{words.copies(move.clashes)} must move"</b>
      <span>
        if move.sharing_a_zone() > 0 {
          "It carries {move.carried.with_commas()}, and that {zone} already has {move.sharing_a_zone().with_commas()} of the same items."
        } else {
          "It carries {words.copies(move.carried)}."
        }
      </span>
      if move.over_cap > 0 and model.wanted.cap is some(cap) {
        <span>
          "{move.over_cap.with_commas()} would be over the cap of {cap.copies} in a {cap.level.name}."
        </span>
      }
    </p>
  }

  if move.displaced_in(change) > 0 {
    <p>"Making room for others moves another {words.copies(move.displaced_in(change))}."</p>
  }
  if change.no_room() > 0 {
    <p class="finding bad"><b>"There's no room for {words.copies(change.no_room())}"</b></p>
  }
}

view ResizeCost(resize: Resize, change: Change) {
  (name, size) = (model.name_of(resize.part), words.size(resize.gb))

  <p class="hint">
    "{name}: {size}"
    if model.equipment.get(resize.part)?.level != :drive { " per drive" }
  </p>
  if change.transfers.is_empty() {
    <p class="finding good"><b>"No copies need to move"</b></p>
  } else {
    <p class="finding risky"><b>"{words.copies(change.transfers.size)} must move"</b></p>
  }

  if change.no_room() > 0 {
    <p class="finding bad">
      <b>"There's no room for {words.copies(change.no_room())}"</b>
      if resize.emptied > 0 {
        <span>"That leaves {words.items(resize.emptied)} with no copy."</span>
      }
    </p>
  }
  if resize.gained > 0 {
    <p>"{resize.gained.with_noun("more copy is", "more copies are")} placed."</p>
  }
}

view UsableChange(before: Size, after: Size) {
  <p class="usable-change">
    if after == before {
      "Usable space stays at {words.size(after)}."
    } else {
      "Usable space: {words.size(before)} → "
      <strong>{words.size(after)}</strong>
    }
  </p>
  if not model.failed.is_empty() {
    <p class="hint">"Counted as if made before the failure, with everything on."</p>
  }
}
