// Times a numerical pipeline's mix of arrays. Each plan is made once and applied many times, mostly
// into a reused buffer. An argument picks the jobs whose lines contain it.

import axes { Step }
import random

data Job { name: Text, shape: List<Int>, steps: List<Step> }

// How many times a plan is applied into its buffer, for each time that it makes a new list.
const reuses = 6

fn main() {
  filter = Env.args().first() else ""
  Console.print("{"ms: into".pad_start(46)}    copy   apply   total")

  var total = 0s
  for job in frames() + batches() + transposes() + recordings() {
    total += time(job, "u8", filter, i => u8.wrap(~i ^ (i >> 8)))
  }

  for job in [heads()] + volumes() + recordings() {
    total += time(job, "u16", filter, i => u16.wrap(i + 1))
  }

  for job in frames() + batches() + [heads()] + transposes() + volumes() + matrices() {
    total += time(job, "F32", filter, i => F32(i + 1))
  }

  for job in transposes() { total += time(job, "F64", filter, i => F64(i + 1)) }
  if "u8 10000 crops".contains(filter) { total += time_crops() }
  Console.print("{"all".pad_end(62)}{ms(total)}")
}

fn frames() -> List<Job> {
  var jobs = List<Job>()
  for (height, width) in [(1080, 1920), (2160, 3840)] {
    for colors in [3, 4] {
      name = "frame {height}x{colors}"
      shape: List<Int> = [height, width, colors]
      planes: List<Int> = [colors, height, width]
      crop: List<Step> = [
        :slice(0, height / 8, height * 7 / 8),
        :slice(1, width / 8, width * 7 / 8),
        :reverse(1),
        :permute([2, 0, 1]),
      ]

      jobs.append([
        Job { name: "{name} color first", shape, steps: [:permute([2, 0, 1])] },
        Job { name: "{name} color last", shape: planes, steps: [:permute([1, 2, 0])] },
        Job { name: "{name} rotated", shape, steps: [:swap(0, 1), :reverse(1)] },
        Job { name: "{name} halved", shape, steps: [:every_nth(0, 2), :every_nth(1, 2)] },
        Job { name: "{name} cropped", shape, steps: crop },
      ])
    }
  }

  jobs
}

fn batches() -> List<Job> {
  [
    Job { name: "batch channels last", shape: [32, 64, 56, 56], steps: [:permute([0, 2, 3, 1])] },
    Job { name: "batch channels first", shape: [32, 56, 56, 64], steps: [:permute([0, 3, 1, 2])] },
  ]
}

fn heads() -> Job {
  Job { name: "middle axes", shape: [8, 512, 12, 64], steps: [:swap(1, 2)] }
}

fn transposes() -> List<Job> {
  [(1000, 1000), (4001, 3999), (4096, 4096)].map(((rows, columns)) => Job {
    name: "transpose {rows}x{columns}",
    shape: [rows, columns],
    steps: [:swap(0, 1)],
  })
}

fn volumes() -> List<Job> {
  shape: List<Int> = [256, 300, 320]
  orders: List<List<Int>> = [[0, 1, 2], [0, 2, 1], [1, 0, 2], [1, 2, 0], [2, 0, 1], [2, 1, 0]]
  var jobs = List<Job>()
  for k, order in orders {
    name = "volume {order}"
    axis = 2 - k % 3
    jobs.push(Job { name, shape, steps: [:permute(order)] })
    jobs.push(Job {
      name: "{name} reversing {axis}",
      shape,
      steps: [:permute(order), :reverse(axis)],
    })
  }

  jobs
}

fn recordings() -> List<Job> {
  var jobs = List<Job>()
  for channels in [2, 8, 12] {
    name = "recording of {channels}"
    jobs.push(Job { name: "{name} split", shape: [1_000_000, channels], steps: [:swap(0, 1)] })
    jobs.push(Job { name: "{name} joined", shape: [channels, 1_000_000], steps: [:swap(0, 1)] })
  }

  jobs
}

fn matrices() -> List<Job> {
  [3, 4].map(n => Job { name: "matrices {n}x{n}", shape: [500_000, n, n], steps: [:swap(1, 2)] })
}

// Prints the best time into a buffer and the times of the two other calls, and returns the total.
fn time<T: Plain + Equal>(
  job: Job,
  type_name: Str,
  filter: Str,
  element: fn(Int) -> T,
) -> Duration {
  name = "{type_name} {job.name}"
  if not name.contains(filter) { return 0s }

  plan = axes.plan(job.shape, job.steps)
  var array = List.filled_by(plan.source_count, element), target = List<T>()
  copied = time_of(() => { target = plan.apply_to_copy(array) })
  reused = List.filled_by(reuses, _ => time_of(() => plan.apply_into(array, edit target)))
  check(name, plan, target.take(), element)
  applied = time_of(() => plan.apply(edit array))
  check(name, plan, array, element)

  total = reused.sum() + copied + applied
  Console.print("{name.pad_end(38)}{ms(reused.min() else 0s)}{ms(copied)}{ms(applied)}{ms(total)}")
  total
}

fn check<T: Plain + Equal>(name: Str, plan: axes.Plan, moved: [T], element: fn(Int) -> T) {
  for i in 0..plan.count by 997 {
    if moved[i] != element(plan.source_index(i)) { panic("{name} gave the wrong result") }
  }
}

fn time_crops() -> Duration {
  images = List.filled_by(16, k => List.filled_by(256 * 256 * 3, i => u8.wrap(i * 7 + k)))
  var rng = random.new(1), target = List.filled(3 * 224 * 224, u8(0))
  total = time_of(() => {
    for n in 0..10_000 {
      (top, left) = (rng.below(33), rng.below(33))
      var steps: List<Step> = [:slice(0, top, top + 224), :slice(1, left, left + 224)]
      if rng.below(2) == 0 { steps.push(:reverse(1)) }
      steps.push(:permute([2, 0, 1]))
      axes.plan([256, 256, 3], steps).apply_into(images[n % images.size], edit target)
    }
  })

  Console.print("{"u8 10000 crops".pad_end(62)}{ms(total)}")
  total
}

fn time_of<E>(work: fn() fails E) -> Duration fails E {
  start = Clock.monotonic()
  work()
  Clock.monotonic() - start
}

fn ms(time: Duration) -> Text { (time.float_seconds() * 1000.0).to_fixed(2).pad_start(8) }
