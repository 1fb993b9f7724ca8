// How much sample data there is, and whether it fits.
import editing { Draft }
import widgets/toasts
import ../model
import ../policy { ItemCount, ItemSize, Policy, max_items }
import ../space { items_that_fit }
import ../words
import ./entry { Entry }
import ./item_map { ItemMap }

const usual_sizes: List<ItemSize> = [10, 100, 250, 500, 1000, 2000, 4000]

pub view Sample() {
  live fitting = items_that_fit(model.all_drives, model.wanted)
  live fullest = min(@fitting, max_items)
  live missing = model.unplaced.sum(short => short.missing)

  <section class="panel" aria-label="Sample data">
    <header>
      <h2>"Sample data"</h2>
      <button
        class="small"
        disabled={@fullest == model.wanted.item_count or @fullest == 0}
        on.click={model.set_policy(Policy { ..model.wanted, item_count: @fullest })}
      >
        "Fill to the limit"
      </button>
    </header>
    <Amounts/>
    <div id="fit" class="findings" role="status">
      if @missing > 0 {
        <p class="finding risky">
          <b>"{words.copies(@missing)} can't be placed"</b>
          <span>
            "There's room for {words.items(@fitting)}. " <a href="#unplaced">"See which"</a>
          </span>
        </p>
      } else {
        <p class="hint">"Every copy is placed. There's room for {words.items(@fitting)}."</p>
      }
    </div>
    if model.wanted.item_count > 0 { <ItemMap/> }
  </section>
}

view Amounts() {
  <div class="pair">
    <CountField/>
    <label>
      "Size of each"
      <select
        value={model.wanted.item_gb}
        on.change={model.set_policy(Policy { ..model.wanted, item_gb: value })}
      >
        for gb in Set.of(usual_sizes + [model.wanted.item_gb]) {
          <option value="{gb}">{words.size(gb)}</option>
        }
      </select>
    </label>
  </div>
}

// A draft reads a number as people write it, such as "2,000", and leaves the refusal to this view.
view CountField() {
  live current = Draft<ItemCount>.of(model.wanted.item_count)
  var typed = @current

  fn enter() {
    if @typed.value() is some(item_count) {
      model.set_policy(Policy { ..model.wanted, item_count })
    } else {
      // A message under the field would shift the squares during a press (pressing.stet).
      toasts.show("Enter a whole number from 0 to {max_items.with_commas()}.", kind: :warning)
    }
  }

  <Entry draft={edit @typed} current={@current} on.enter={enter()}>
    "Items" <input inputmode="numeric" value={edit @typed}/>
  </Entry>
}
