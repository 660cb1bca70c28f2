// Small pieces that several screens share.
import icons { Icon }
import ../rules/stone { Product, Tons, weight }
import ../rules/yard { Feed, Order, Screens }

// Clean stone is blue and mixed stone is brick red. The coarser it is, the darker.
pub view Swatch(product: Product) {
  <span class="swatch" data-quality={product.quality} data-grade={product.grade}></span>
}

pub view ProductTag(product: Product) {
  <span class="product"><Swatch product={product}/>{product.label()}</span>
}

pub view FeedTag(feed: Feed) {
  <span class="product"><span class="swatch" data-feed={feed}></span>{feed.label}</span>
}

// An order that doesn't need clean stone shows both of the colors that it takes.
pub view WantedTag(order: Order) {
  <span class="product">
    <span
      class="swatch"
      data-quality="clean"
      data-grade={order.grade}
      class.either={not order.needs_clean}
    ></span>
    {order.wanted()}
  </span>
}

pub view ScreensBadge(screens: Screens) {
  <span class="screens" data-screens={screens} data-tip="Screens {screens.label}">
    {screens.label}
  </span>
}

pub view WorkedBadge() {
  <span class="badge worked"><Icon name={icons.check}/>"Worked"</span>
}

pub view FillBadge(owed: Tons) {
  if owed > 0 {
    <span class="badge danger">"{weight(owed)} short"</span>
  } else {
    <span class="badge success">"Filled"</span>
  }
}
