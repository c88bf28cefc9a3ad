// The page's root, which imports each screen's file and has the claims about every Confirm button.
import calls { CallError }
import site
import ../../share/words
import ../../src/answering
import ../../src/batches
import ./layout { Layout }
import ./account_screen
import ./building_forms
import ./building_screen
import ./confirmation { BatchConfirmation, Confirmation }
import ./home_screen
import ./people_screen
import ./reset_screens
import ./runs_screen
import ./welcome { Welcome }

// On every screen, one tanker's confirmation is for the very day that its button's label names.
claim before Server.answering.confirm(sent) {
  any Confirmation.to_send(button) returned _ {
    button.label == "Confirm {words.day(sent.value.proposal.terms.day, button.today)}"
  }
}

// A batch has just as many tankers as its button's label says.
claim before Server.batches.confirm_all(sent) {
  any BatchConfirmation.to_send(button) returned _ {
    button.label == "Confirm all {sent.value.proposals.size}"
      or button.label == "Confirm the {sent.value.proposals.size} with no warning"
  }
}

const config = site.Config {}

// This takes a screen's place if there's no such address, or if a query that the screen awaits is
// refused.
view ErrorPage(error: CallError) at else in Layout {
  // If a session has just ended, the layout is already offering a sign-in.
  if error.kind is :signed_out and not Server.session_ended {
    <Welcome/>
  } else {
    <main class="flow narrow">
      <h1>{error.message}</h1>
      <a href="/">"Back to your buildings"</a>
    </main>
  }
}
