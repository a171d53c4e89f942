// A listing as it's shown in a grid.
import icons { Icon }
import widgets/relative_time { RelativeTime }
import ../../share/inline_text { inlined }
import ../../share/item { Category }
import ../../src/board { Card }
import ./format { dollars }

const claims_on_a_tile = 3

pub view Tile(card: Card) {
  live claims = card.item.claims

  <li class="tile">
    if card.photo_ids.first() is some(photo_id) {
      <Photo card={card} photo_id={photo_id} alt=""/>
    } else {
      <Cover category={card.item.category}/>
    }
    <span class="price-tag">{dollars(card.item.asking_price)}</span>
    if card.availability is not :for_sale { <span class="ribbon">{card.availability.label}</span> }
    <div class="tile-text">
      <h2><a href="/listings/{card.id}">{card.item.title}</a></h2>
      <ul class="claims">
        for stated in @claims[..min(@claims.size, claims_on_a_tile)] {
          <li><Icon name={icons.square_check}/><span>{stated.text}</span></li>
        }
      </ul>
      <small class="muted">
        "{@claims.size.with_noun("claim", "claims")} · {inlined(card.item.area)} · "
        <RelativeTime at={card.listed_at} is_past={true}/>
      </small>
    </div>
  </li>
}

pub view Photo(card: Card, photo_id: Str, alt: Str) {
  if card.is_public {
    <img src="/photos/{card.id}/{photo_id}" alt={alt} loading="lazy"/>
  } else {
    <img src="/hidden-photos/{card.id}/{photo_id}" alt={alt} loading="lazy"/>
  }
}

// Stands in for a photo.
pub view Cover(category: Category) {
  <div class="cover cover-{category.name}"><CategoryIcon category={category}/></div>
}

pub view CategoryIcon(category: Category) {
  match category {
    :bikes => <Icon name={icons.bike}/>
    :electronics => <Icon name={icons.laptop}/>
    :furniture => <Icon name={icons.armchair}/>
    :appliances => <Icon name={icons.washing_machine}/>
    :music => <Icon name={icons.guitar}/>
    :outdoors => <Icon name={icons.tent}/>
    :tools => <Icon name={icons.drill}/>
    :other => <Icon name={icons.package_open}/>
  }
}
