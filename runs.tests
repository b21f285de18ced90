type Broken {}

pub fn new_runner() -> Runner {
  var rng = random.new(1)
  Runner.new(edit rng)
}

test "runs get different random numbers, even if the function never advances its generator" {
  var runner = new_runner(), outputs = List<F64>()
  for _ in 0..2 {
    outputs += runner.sample((_, edit rng) => {
      var own = copy rng
      own.float()
    }, [], 500)
  }

  expect Set.of(outputs.map(output => output.bits())).size == 1000
}

test "each dataset's hits are counted separately" {
  var runner = new_runner()
  pair = Pair { first: [1.0], second: [] }
  counts = runner.count((records, edit _) => F64(records.size), pair, :range(1.0, 2.0), 10)
  expect counts == Counts { runs: 10, first_hits: 10, second_hits: 0 }
}

test "the function's failure reaches the caller" {
  var runner = new_runner()
  expect runner.sample((_, edit _) => fail Broken {}, [], 1) fails Broken {}
}

test "ties aren't broken by any run's random numbers" {
  var runner = new_runner(), rng = runner.tie_stream()
  expect not runner.sample((_, edit noise) => noise.float(), [], 500).has(rng.float())
}
