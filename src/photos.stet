// A listing's photos. The page redraws each one before sending it, which makes it small and leaves
// out where it was taken.
import calls
import error
import server/backend { After, Request, Tx, User }
import server/backend_uploads { SavedFile }
import server/http
import ../share/item { max_photos }
import ./access
import ./state { database, Listing, Photo, State }

export mutation add(_user: User, id: Text, photo: calls.Upload<2_000_000>) -> After<NewPhoto, ()> {
  run in background

  After(NewPhoto { listing_id: id, photo })
}

data NewPhoto { listing_id: Text, photo: calls.Upload<2_000_000> }

NewPhoto is backend_uploads.Change {
  fn save(self, user: User, edit db: State, edit tx: Tx, file: SavedFile) {
    var listing = access.listing_to_photograph(db, user, @listing_id)
    if not file.is_picture() { fail calls.invalid("That file isn't a picture.") }
    if listing.photos.size >= max_photos {
      fail calls.invalid("A listing can have up to {max_photos} photos.")
    }

    listing.photos.push(Photo { id: tx.new_id(), file })
    db.listings.put(@listing_id, listing)
  }
}

export mutation remove(user: User, edit db: State, id: Text, photo_id: Text) {
  var listing = access.listing_to_photograph(db, user, id)
  listing.photos.retain(it => it.id != photo_id)
  db.listings.put(id, listing)
}

pub fn send_public(
  _: http.Anyone,
  edit out: http.Stream,
  request: Request,
  id: Str,
  photo_id: Str,
) {
  found = database.read(request, db => file_of(try access.find_listing(db, none, id), photo_id))
  backend_uploads.send_unchecked(request, database.upload_folder(), error.found(found), edit out)
}

// For a listing that's off the board, whose photos only its seller or staff may see.
pub fn send_hidden(
  caller: http.SignedIn<Text>,
  edit out: http.Stream,
  request: Request,
  id: Str,
  photo_id: Str,
) {
  folder = database.upload_folder()
  backend_uploads.send(request, caller, database.state(), folder, edit out, (db, user) => {
    file_of(access.listing(db, user, id), photo_id) else fail calls.not_found()
  })
}

fn file_of(listing: Listing, photo_id: Str) -> SavedFile? {
  listing.photos.first_where(it => it.id == photo_id)?.file
}
