// The first screen: what's free to switch off, what's blocked and what's still on notice.
import icons { Icon }
import text_search
import ../../share/timing { Stage, day }
import ../../src/board { Card }
import ./errands { Errands }
import ./layout { Shell }
import ./parts { stage_title, time_left, verdict }
import ./timeline { Axis, Lanes, Scale }

view BoardScreen(edit search: Text = "") at "/" in Shell {
  live open = await Server.board.open()
  live found = @open.cards.filter(card => matches(card, @search.trim()))
  live to_judge = @open.to_judge.filter(it => {
    text_search.contains(it.test_name, @search.trim())
      or text_search.contains(it.owner, @search.trim())
  })

  live last_end = @open.cards.map(it => it.clear_at).max() else @open.now
  live axis = Axis(@open.now - day * 7, max(@last_end, @open.now + day * 7), @open.now)

  <title>"Board · Reprieve"</title>
  <main class="flow">
    <header>
      <hgroup>
        <h1>"Unreliable tests"</h1>
        <p>
          "Each can be switched off after its notice, unless a maintainer pledges days to repair it."
        </p>
      </hgroup>
      <div class="row tools">
        if not @open.cards.is_empty() or not @open.to_judge.is_empty() {
          <input
            type="search"
            aria-label="Search"
            placeholder="Find a test or a person"
            value={edit @search}
          />
        }
        <a class="button primary" href="/propose"><Icon name={icons.plus}/>"New proposal"</a>
      </div>
    </header>
    <Errands cards={@found} to_judge={@to_judge}/>
    if @open.cards.is_empty() {
      <Welcome/>
    } else if @found.is_empty() {
      <p class="empty">"No open proposal matches that."</p>
    } else {
      for stage in Stage.all {
        <Group
          stage={stage}
          cards={@found.filter(it => it.stage == stage)}
          axis={@axis}
          now={@open.now}
        />
      }
    }
  </main>
}

fn matches(card: Card, search: Str) -> Bool {
  text_search.contains(card.test_name, search)
    or text_search.contains(card.proposer, search)
    or card.holds.any(hold => text_search.contains(hold.owner, search))
}

view Welcome() {
  <div class="empty">
    <Icon name={icons.flask_conical}/>
    <h2>"No proposals are open"</h2>
    <p>"Does a test keep failing at random? Propose switching it off."</p>
  </div>
}

view Group(stage: Stage, cards: List<Card>, axis: Axis, now: Moment) {
  <div class="group {stage.name}" role="region" aria-label={stage_title(stage)}>
    <div class="line heading">
      <h2>"{stage_title(stage)} "<span class="badge toned">"{cards.size}"</span></h2>
      if not cards.is_empty() { <Scale axis={axis}/> }
    </div>
    for card in cards {
      <div class="line">
        <div class="about">
          <a class="code" href="/proposals/{card.number}">{card.test_name}</a>
          <p class="state">{verdict(card)}</p>
          <small class="muted">{byline(card, now)}</small>
        </div>
        <Lanes axis={axis} card={card}/>
      </div>
    }
  </div>
}

fn byline(card: Card, now: Moment) -> Text {
  var parts: List<Text> = ["#{card.number} by {card.proposer}"]
  if card.stage is not :clear { parts.push(time_left(card, now)) }
  if card.holds.any(it => it.has_reported) { parts.push("Repair reported") }
  parts.join(" · ")
}
