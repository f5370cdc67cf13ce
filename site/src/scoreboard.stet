// The scores along the bottom of the page, one for each pen.
import ./free_play
import ./ledger { Account, Percent, most_entries, percent_in_shade }
import ./rules/pen { Company }
import ./session
import ./trials
import ./wording

pub view Scoreboard() {
  live floor = percent_in_shade(session.ledger.floor)

  <footer class="scoreboard">
    for number, account in session.ledger.pens key number {
      <Score number={number} account={account} floor={@floor else 0}/>
    }
    <p class="legend">
      <span class="shade">"Slow in shade"</span>
      <span class="exposure">"Fast in the sun"</span>
      <span class="floor">
        "On average, shade has covered "<b>{wording.percent(@floor)}</b>" of the floor"
      </span>
    </p>
  </footer>
}

view Score(number: Size, account: Account, floor: Percent) {
  <section class="score">
    <select
      aria-label="Fish in pen {number + 1}"
      value={free_play.companies[number]}
      disabled={trials.is_running}
      on.change={free_play.set_company(number, value)}
    >
      for company in Company.all {
        <option value={company.name}>{wording.name_of(company)}</option>
      }
    </select>
    <p class="share">
      <strong>{wording.percent(percent_in_shade(account.total))}</strong>" in shade"
    </p>
    <svg
      viewBox="0 0 {most_entries - 1} 100"
      preserveAspectRatio="none"
      role="img"
      aria-label="The share in shade over the last 90 seconds"
    >
      <path class="exposure" d={area_under(account.recent.map(_ => 100))}/>
      <path class="shade" d={area_under(account.recent)}/>
      <line class="floor" x1="0" x2={most_entries} y1={100 - floor} y2={100 - floor}/>
    </svg>
    <p class="counts">
      "{account.total.shade.with_commas()} shaded, {account.total.exposure.with_commas()} exposed"
    </p>
  </section>
}

// The outline of a graph that fills from the left.
fn area_under(heights: [Percent]) -> Text {
  var path = "M0 100"
  for x, height in heights { path.add("L{x} {100 - height}") }
  path + "V100Z"
}

expect area_under([30, 100]) == "M0 100L0 70L1 0V100Z"
