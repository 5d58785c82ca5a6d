import ./bench { stock }
import ./samples { setup_for, target_of, transfer }

test "whatever the limits, each different search is made once, in order" {
  limits: List<Limit?> = [none, 0.6, 99]
  var bench = Bench(setup_for([target_of(100, each(limits)), target_of(10, each(limits))]))
  var wanted: List<Way> = [:quick, :under_limits, :wide_under_limits]
  is_new = each(true, false)
  if is_new { wanted.push(:wide) } else { bench.apply(transfer(1, stock)) }

  var different = List<Bench>()
  for way in wanted { different.push_unique(way.view_of(bench)) }
  expect ways_to_search(bench).map(way => way.view_of(bench)) == different

  // A search that a run without limits would make too doesn't count as heeding them.
  without_limits = [Way.quick.view_of(bench), Way.wide.view_of(bench)]
  for way in ways_to_search(bench) {
    expect way.heeds_limits != without_limits.has(way.view_of(bench))
  }
}
