// The page. Each screen is a view with an address, in one of the files that are imported here.
import calls { CallError }
import site
import widgets/dialog
import /src/carrying
import /src/cupboard
import /src/handovers
import /src/lost_cards
import /src/returns
import /src/spares
import /src/used_cards
import ./card_question { answer_for }
import ./layout { Layout, Welcome }
import ./account_screen
import ./book_screen
import ./carried_cards
import ./cupboard_screen
import ./equipment_screen
import ./extend_screen
import ./handover_screens
import ./hold_screen
import ./loans_screen
import ./logbook_screen
import ./people_screen
import ./pick_up_screen
import ./put_away_screen
import ./put_in_screen
import ./reset_screens
import ./return_screens
import ./sign_in { SignInForm }
import ./spare_screens
import ./stock_screens
import ./today_screen

// The server takes these calls as the reporter's word, so no screen may make one up.
claim before Server.used_cards.confirm_copied(_) { dialog.confirm returned true }
claim before Server.returns.give_back(_, answer) { answer_for returned answer }
claim before Server.returns.take_card_out(_, answer) { answer_for returned some(answer) }
claim before Server.handovers.offer(_, _, answer) { answer_for returned answer }

// Only its reporter can release a held card, so a keeper can't undo these.
claim before Server.spares.check_in(_) { dialog.confirm returned true }
claim before Server.cupboard.hold_for(_, _) { dialog.confirm returned true }

// The keeper confirms a card's number before it's reported lost.
claim before Server.lost_cards.report(_) { dialog.confirm returned true }

// These take someone's word for what they've done with a real card, which a stray tap isn't.
claim before Server.cupboard.mark_wiped(_) { dialog.confirm returned true }
claim before Server.carrying.put_away(_) { dialog.confirm returned true }

const config = site.Config {}

// This takes a screen's place if there's no such address, or if a query that the screen awaits is
// refused.
view ErrorPage(error: CallError) at else in Layout {
  // If a session has just ended, the layout is already offering a sign-in.
  if error.kind is :signed_out and not Server.session_ended {
    <Welcome><SignInForm/></Welcome>
  } else {
    <div class="stack dead-end">
      <h1>{error.message}</h1>
      <a class="button primary" href="/">"Back to Today"</a>
    </div>
  }
}
