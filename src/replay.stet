// Writes the SVG that shows the errand in the market.
import markup
import ./film { Bean }
import ./goods { Color, cacao }
import ./market { Outcome }
import ./report
import ./stage { Stage }
import ./still

pub fn write<E>(outcome: Outcome, add: fn([u8]) fails E) {
  market = Stage.new(outcome.errand)
  add(ending(outcome, market).xml())
  add("</svg>\n")
}

// Opens the file, and draws the market as it is when the errand is over.
fn ending(outcome: Outcome, market: Stage) -> Html {
  tally = outcome.ledger.tally()
  """
    <svg xmlns="http://www.w3.org/2000/svg" viewBox="0 0 {stage.width} {stage.height}" font-family="Georgia, serif" text-anchor="middle" fill="{Color.black.hex}">
    <g id="scenery">{market.scenery()}</g>
    {market.on_mat(still.pixels(outcome))}<g id="unspent" fill="{cacao.hex}">
    {List.filled_by(tally.pouch, bean => resting_bean(market, bean))}</g>
    {stage.tally_board(tally)}
    {stage.caption(report.summary(outcome))}

    """
}

fn resting_bean(market: Stage, bean: Bean) -> Html {
  home = market.home(bean)
  "<circle cx=\"{home.x.round()}\" cy=\"{home.y.round()}\" r=\"{market.bean_radius().to_fixed(1)}\"/>\n"
}
