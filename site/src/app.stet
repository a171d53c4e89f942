// The page. Each screen is a view with an address. To add one, write it in a file of its own and
// import that file here.
import calls { CallError }
import site
import ./layout { Layout }
import ../../src/deals
import ../../src/other_buyers
import ./account_screen
import ./answers
import ./board_screen
import ./deal_screen
import ./deals_screen
import ./listing_screen
import ./offer_screen
import ./people_screen
import ./reset_screens
import ./sell_screens
import ./selling_screen
import ./sign_in { SignInForm }
import ./taken_down_screen

// No screen can answer in a deal without the check for a replaced offer or replaced ticks.
claim before Server.deals.counter(_, seen, _) { answers.check returned seen }
claim before Server.other_buyers.counter_all(_, seen, _) { answers.check returned seen }
claim before Server.deals.accept(_, seen) { answers.check returned seen }
claim before Server.deals.tick(_, seen, _) { answers.check returned seen }
claim before Server.deals.confirm(_, seen) { answers.check returned seen }
claim before Server.deals.end(_, seen) { answers.check returned seen }

const config = site.Config {}

// This takes a screen's place if there's no such address, or if a query that the screen awaits is
// refused.
view ErrorPage(error: CallError) at else in Layout {
  // If a session has just ended, the layout is already offering a sign-in.
  if error.kind is :signed_out and not Server.session_ended {
    <main class="flow"><SignInForm/></main>
  } else {
    <main class="flow narrow">
      <h1>{error.message}</h1>
      <a href="/">"Back to the board"</a>
    </main>
  }
}
