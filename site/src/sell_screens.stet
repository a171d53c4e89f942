// Listing something, and editing a listing.
import drafts
import editing { Draft }
import router
import widgets/toasts
import ../../share/item { Item }
import ../../src/account
import ../../src/listings
import ./item_fields { ItemFields }
import ./layout { Layout }

view SellScreen() at "/sell" in Layout {
  live name = await Server.account.my_name()
  var draft = Draft<Item>.blank().preset((edit new) => {
    new.category.set(:bikes)
    new.claims.add().id.set(0)
  })

  <title>"Sell something"</title>
  <main class="flow narrow">
    <hgroup>
      <h1>"Sell something"</h1>
      <p>"This will be public, under the name {@name}. You can add photos next."</p>
    </hgroup>
    <form
      edits={edit @draft}
      key="new"
      on.submit={
        id = await Server.listings.add(form)
        toasts.show("It's on the board. Now add some photos.", kind: :success)
        router.push("/listings/{id}")
      }
    >
      <ItemFields item={edit @draft}/>
      <drafts.Autosave name="new listing"/>
      <footer><button class="primary">"Put it on the board"</button></footer>
    </form>
  </main>
}

view EditScreen(id: Text) at "/listings/{id}/edit" in Layout {
  live saved = await Server.listings.own_item(id)
  var draft = Draft.of(@saved)

  <title>"Edit {@saved.title}"</title>
  <main class="flow narrow">
    <hgroup>
      <h1>"Edit your listing"</h1>
      <p>"Offers that you already have keep the claims that they were made on."</p>
    </hgroup>
    <form
      edits={edit @draft}
      key={id}
      on.submit={
        await Server.listings.update(id, form)
        router.push("/listings/{id}")
      }
    >
      <ItemFields item={edit @draft}/>
      <footer>
        <button type="button" on.click={router.push("/listings/{id}")}>"Cancel"</button>
        <button class="primary">"Save"</button>
      </footer>
    </form>
  </main>
}
