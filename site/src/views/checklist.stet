// Says what still has to be entered before there can be a plan.
import icons { Icon }
import ../navigation { Tab }
import ../state
import ./pins { WorkedThrough }

pub view Checklist() {
  <section class="panel checklist">
    <hgroup>
      <h2>"Describe your yard"</h2>
      <p>"The week is planned as soon as there's a bay, a setup and an order."</p>
    </hgroup>
    <ul class="list">
      <Item
        label="Piles of concrete and brick"
        count={state.yard.piles.size}
        tab={:stock}
        button="Enter piles"
      />
      <Item
        label="Storage bays and their sizes"
        count={state.yard.bays.size}
        tab={:stock}
        button="Enter bays"
      />
      <Item
        label="Machine setups and their yields"
        count={state.yard.setups.size}
        tab={:machine}
        button="Enter setups"
      />
      <Item
        label="This week's orders"
        count={state.yard.orders.size}
        tab={:orders}
        button="Enter orders"
      />
    </ul>
    // Bays can be counted in a week with no orders, and removing the last bay mustn't leave a mark
    // that can't be moved.
    if not state.yard.bays.is_empty() or state.yard.worked is not none { <WorkedThrough/> }
  </section>
}

view Item(label: Str, count: Size, tab: Tab, button: Str) {
  <li>
    <Icon
      name={if count > 0 { icons.circle_check } else { icons.circle_dashed }}
      class.success={count > 0}
    />
    <div>
      {label}
      <small>
        if count > 0 { "{count} entered" } else { "None yet" }
      </small>
    </div>
    <button class="small" on.click={navigation.open(tab)}>{button}</button>
  </li>
}
