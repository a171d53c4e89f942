// A listing's photos, which its seller can add and remove.
import browser
import calls
import icons { Icon }
import uploads
import extra/zoomable { Zoomable }
import ../../share/item { max_photos }
import ../../src/board { Card }
import ../../src/photos
import ./tiles { Cover, Photo }

pub view Gallery(card: Card, is_mine: Bool) {
  var chosen: Size = 0
  live count = card.photo_ids.size
  live may_change = is_mine and card.availability is not :reserved

  // The one that was chosen may have been removed since.
  live index: Size = if @chosen < @count { @chosen } else { 0 }

  if card.photo_ids.get(@index) is some(photo_id) {
    <div class="picture">
      <Zoomable
        label="Photos"
        fills={true}
        index={@index}
        count={@count}
        on.swipe={@chosen = value}
      >
        <Photo card={card} photo_id={photo_id} alt={card.item.title}/>
      </Zoomable>
    </div>
    <div class="row">
      for i, id in card.photo_ids if @count > 1 key id {
        <button
          class="plain thumbnail"
          aria-label="Photo {i + 1}"
          aria-pressed={i == @index}
          on.click={@chosen = i}
        >
          <Photo card={card} photo_id={id} alt=""/>
        </button>
      }
      if @may_change {
        <button class="ghost end" on.click={await Server.photos.remove(card.id, photo_id)}>
          "Remove this photo"
        </button>
      }
    </div>
  } else if not @may_change {
    <div class="picture"><Cover category={card.item.category}/></div>
  }
  if is_mine {
    <PhotoDrop listing_id={card.id} may_add={@may_change and @count < max_photos}/>
  }
}

view PhotoDrop(listing_id: Str, may_add: Bool) {
  if may_add {
    <uploads.DropZone class="empty" on.files={for file in value { attach(file, listing_id) }}>
      <uploads.FileButton
        accept="image/*"
        on.files={for file in value { attach(file, listing_id) }}
      >
        <Icon name={icons.camera}/>
        "Add photos"
      </uploads.FileButton>
      <p>"Or drop them here, up to {max_photos}."</p>
    </uploads.DropZone>
  }
  <uploads.UploadList group={listing_id}/>
}

action attach(file: File, listing_id: Text) {
  overlap if running

  _ = await uploads.send(file, group: listing_id, () => {
    small = await redrawn(file) catch _ {
      fail calls.invalid("That file can't be read as a picture.")
    }

    await Server.photos.add(listing_id, small)
  })
}

const longest_side = 1280.0

// Gives a small JPEG with only the picture's pixels. A phone's own file would tell everyone where
// the seller lives.
fn redrawn(file: File) -> File {
  bitmap = await window.create_image_bitmap(file)
  scale = min(1.0, longest_side / F64(max(bitmap.width, bitmap.height)))
  (width, height) = ((F64(bitmap.width) * scale).ceil(), (F64(bitmap.height) * scale).ceil())
  canvas = OffscreenCanvas(width, height)
  pen = canvas.get_context("2d") else panic("a new canvas has a 2D context")

  // What's transparent would otherwise turn black.
  pen.fill_style = "white"
  pen.fill_rect(0, 0, width, height)
  pen.image_smoothing_quality = :high
  pen.draw_image(bitmap, 0, 0, width, height)
  jpeg = await canvas.convert_to_blob(quality: 0.85, type: "image/jpeg")
  Files.from_bytes("photo.jpg", "image/jpeg", (await jpeg.array_buffer()).list())
}
