// Which of the page's tabs is open.
pub table Tab | label: Str {
  plan        | "Plan"
  orders      | "Orders"
  stock       | "Piles and bays"
  machine     | "Machine"
  sheet       | "Run sheet"
}

pub var current = Tab.plan

pub fn open(tab: Tab) { @current = tab }
