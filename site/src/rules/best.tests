import ./outcome { Slowest }
import ./presets { Preset }
import ./samples

fn result(buried: Int, seconds: Int, preset: Preset) -> Best {
  Best {
    score: Score { buried, seconds, slowest_easy: none, slowest_hard: none },
    plan: preset.layout(),
  }
}

test "fewer buried is better, and then fewer seconds, and a tie keeps the old one" {
  var kept: Best? = none
  (slow, quick) = (result(1, 357, :one_loop), result(1, 356, :spiral))
  expect offer(edit kept, slow) == :first and kept == slow
  expect offer(edit kept, result(2, 100, :spiral)) == :worse
  expect offer(edit kept, result(1, 358, :spiral)) == :worse
  expect offer(edit kept, result(1, 357, :spiral)) == :tied and kept == slow
  expect offer(edit kept, quick) == :better(slow.score) and kept == quick
  expect offer(edit kept, result(0, 600, :bare_floor)) == :better(quick.score)
}

test "the result of any set basket on any ready-made floor comes back as it was" {
  set_time_limit(2m)
  (plan, basket) = (each(Preset.all).layout(), each(Basket.all))
  best = Best { score: trial.run(plan, basket.eggs()).score, plan }
  expect read(write(best), basket) == best
}

test "a kept best is read, unless it's damaged or impossible" {
  best = read(samples.small_best, :needles) else panic("it wasn't read")
  expect best.score == Score {
    buried: 90,
    seconds: 400,
    slowest_easy: Slowest { number: 2048, seconds: 70 },
    slowest_hard: none,
  }

  expect best.plan == setup.read(samples.small_mill)?.plan
  for text in samples.damaged_bests() { expect read(text, :needles) is none }
  for end in 0..samples.small_best.size { expect read(samples.small_best[..end], :needles) is none }
}
