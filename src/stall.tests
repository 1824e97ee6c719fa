import server/scenarios
import ./main { check_answer }

fn stall_of(shares: [Count]) -> Stall {
  portions = shares.map(count => Portion { line: 1, fate: :laid, shares: count, shape: :disc })
  Stall { line: 1, name: "test", takes: :disc, portions }
}

expect stall_of([3, 1, 1, 1]).share_out(100) == [50, 16, 16, 16]
expect stall_of([3, 2, 2]).least_beans() == 4

test "the least is just enough to give each portion a bean" (
  first: Count,
  second: Count,
  more: List<Count>,
) {
  stall = stall_of([first, second] + more)
  least = Beans.of(stall.least_beans()) else return
  expect not stall.share_out(least).has(0)
  expect stall.share_out(least - 1).has(0)
}

test "a lone portion gets every bean, and one is enough" (shares: Count, beans: Beans) {
  stall = stall_of([shares])
  expect stall.share_out(beans) == [beans] and stall.least_beans() == 1
}

test "a share is only thin if its own line says so, even at a one-line stall" with scenarios {
  errand = """
    Bring 30 beans.
    Unroll a mat 20 wide and 20 tall.
    The droop stall takes a leaf:
      Give back 1 share as a leaf of the next color, turned 90 right.
    Trade 30 beans for a thin red leaf.
    Take it to the droop stall, starting at 6, 10.
    Lay the change.
    """
  check_answer("why - 10 10", errand, """
    The orange bean at 10, 10 was placed by line 7: Lay the change.
    Its way from the pouch:
      line 5  30 beans  thin red leaf  Trade 30 beans for a thin red leaf.
      line 4  30 beans  orange leaf    Give back 1 share as a leaf of the next color, turned 90 right.

    """)
}
