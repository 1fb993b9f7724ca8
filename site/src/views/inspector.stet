// The fields and buttons for the selected part.
import icons { Icon }
import ../changing
import ../cluster { Gigabytes, Level, Part, PartId }
import ../editing
import ../model
import ../space { size_under }
import ../steadying { Measured }
import ../words
import ./change_report { Cost }
import ./entry { Entry }
import ./outline { LevelIcon }
import ./power { PowerSwitch }

type Terabytes = Decimal(2)

pub view Inspector(part: Part) {
  <section
    class="panel inspector"
    id="inspector"
    data-measured={Measured.inspector.name}
    aria-label="Selected {part.level.name}"
  >
    <header>
      <h2><LevelIcon level={part.level}/>{part.level.title}</h2>
      <span class="hint">"holds {words.copies(model.placed.copies_under(part.id))}"</span>
      <PowerSwitch part={part}/>
      <button class="small icon ghost close" aria-label="Close" on.click={editing.select(none)}>
        <Icon name={icons.x}/>
      </button>
    </header>
    <Stranded branch={part.id}/>
    <div class="pair" key={part.id}>
      <NameField part={part}/>
      <SizeField part={part}/>
    </div>
    if part.parent is some(parent) and part.level.above is some(level) {
      <ParentField key="{part.id} {parent}" part={part} parent={parent} level={level}/>
    }
    <div class="buttons">
      if part.level.below is some(below) {
        <button class="small primary" on.click={editing.add_inside(part)}>
          <Icon name={icons.plus}/>"Add {below.name}"
        </button>
      }
      <button class="small" on.click={editing.duplicate(part)}>"Duplicate"</button>
      <button
        class="small icon ghost remove"
        aria-label="Remove"
        data-tip="Remove"
        on.click={editing.remove(part)}
      >
        <Icon name={icons.trash_2}/>
      </button>
    </div>
  </section>
}

view Stranded(branch: PartId) {
  (gb, stranded) = (size_under(model.all_drives, branch), model.room.stranded_by(branch))

  if stranded > 0 {
    <p>"{words.size(stranded)} of its {words.size(gb)} is stranded."</p>
  }
}

// Choosing a place only shows the cost, since the arrow keys choose each one that they pass.
view ParentField(part: Part, parent: PartId, level: Level) {
  var chosen = parent
  live proposed = if @chosen == parent { none } else { changing.preview(part.id, @chosen) }

  fn confirm() {
    changing.move_part(part, @chosen)
    Window.focus("parent")
  }

  <label class="parent">
    "In {level.name}"
    <select
      id="parent"
      value={if @proposed is none { parent } else { @chosen }}
      on.change={@chosen = value}
    >
      for branch in model.equipment.at_level(level) {
        <option value="{branch.id}">{model.name_of(branch.id)}</option>
      }
    </select>
  </label>
  if @proposed is some(change) {
    <div class="findings" role="status"><Cost change={change}/></div>
    <button class="small primary" on.click={confirm()}>"Move"</button>
  }
}

view NameField(part: Part) {
  var typed = part.name

  <Entry draft={edit @typed} current={part.name} on.enter={editing.rename(part.id, @typed)}>
    "Name" <input value={edit @typed}/>
  </Entry>
}

// For a branch, this sets all the drives in it at once.
view SizeField(part: Part) {
  var typed = ""
  var is_refused = false
  live sizes = model.all_drives.filter(drive => drive.is_under(part.id)).map(drive => drive.gb)

  fn enter() {
    gb = read_size(@typed)
    @is_refused = gb is none
    if gb is some(size) { changing.resize_drives(part.id, size) }
  }

  first = @sizes.first() else return
  current: Text = if @sizes.all(gb => gb == first) { write_size(first) } else { "" }

  <Entry draft={edit @typed} current={current} on.enter={enter()}>
    if part.level == :drive { "Size in TB" } else { "TB per drive" }
    <input inputmode="decimal" placeholder="Mixed" value={edit @typed}/>
    if @is_refused {
      <small class="danger" role="alert">"Use 0.01 to 1000, with up to 2 decimals."</small>
    }
  </Entry>
}

// A comma is refused, since 7,68 would be 7.68 to some people.
fn write_size(gb: Gigabytes) -> Text { words.terabytes(gb).replace(",", "") }

fn read_size(typed: Str) -> Gigabytes? {
  size = try Terabytes.read(typed.trim())
  if size.units <= 0 { return none }
  Gigabytes.of(try size.units.checked_mul(10))
}
