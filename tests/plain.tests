import variety

type WindowSize = Int where 1 <= it <= 80
type NameCount = Int where 1 <= it <= 1000

test "longer windows of skewed names agree with a plain count" (
  seed: Int,
  name_count: NameCount,
  size: WindowSize,
  step: WindowSize,
) {
  names = skewed_names(seed, size + 3 * step, name_count)
  var recount = Recount<Text>()
  reports = variety.by_items(names, name => name, size, step, window => {
    held = names[window.start..window.end]
    expect recount.disagreement(window, held) is none
  })

  expect reports.size == 4
}
