// A reporter's first screen, with whatever they have to do next at the top.
import icons { Icon }
import /share/slots
import /share/wording
import /src/account
import /src/today
import ./carried_cards { OwnCarriedCards }
import ./kit_cards { BookedKit, KitInHand, OfferedKit }
import ./kit_parts { recorder_in }
import ./layout { Shell }
import ./own_cards { OwnCard }

view TodayScreen() at "/" in Shell {
  live mine = await Server.today.mine()
  live me = await Server.account.me()
  live now = @mine.now

  <title>"Today"</title>
  <div class="page steps">
    <hgroup>
      <h1>"Today"</h1>
      <p>"{wording.date(slots.day_of(@now))}, {slots.part_of(@now).name}"</p>
    </hgroup>
    if @me.is_keeper and not @mine.is_stocked { <FirstSteps/> }
    for kit in @mine.offers { <OfferedKit kit={kit} now={@now}/> }
    if not @mine.out.is_empty() {
      <section aria-label="In your hands">
        <h2>"In your hands"</h2>
        for kit in @mine.out { <KitInHand kit={kit} now={@now}/> }
        if @mine.out.any(kit => recorder_in(kit.pieces) is not none) {
          <a class="button big" href="/spares">"Take spare cards"</a>
        }
      </section>
    }
    if not @mine.carried.is_empty() { <OwnCarriedCards cards={@mine.carried}/> }
    <section aria-label="Coming up">
      <h2>"Coming up"</h2>
      for kit in @mine.booked { <BookedKit kit={kit} now={@now}/> }
      if @mine.booked.is_empty() { <p class="empty">"You have nothing booked."</p> }
      <a class="button big" href="/book"><Icon name={icons.calendar_plus}/>"Book equipment"</a>
    </section>
    if not @mine.cards.is_empty() {
      <section aria-label="Your cards">
        <h2>"Your cards"</h2>
        for card in @mine.cards { <OwnCard card={card}/> }
      </section>
    }
  </div>
}

view FirstSteps() {
  <div class="card stack offer">
    <h2>"Welcome, keeper"</h2>
    <p>"Add the station's recorders, microphones and cards, and then invite your reporters."</p>
    <div class="actions">
      <a class="button primary" href="/cupboard/stock">"Stock the cupboard"</a>
      <a class="button" href="/cupboard/people">"Invite reporters"</a>
    </div>
  </div>
}
