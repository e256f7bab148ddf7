// Assembles and runs the samples in the encoding that was chosen.
import ./assembler { Image }
import ./design { Design }
import ./encoding { Encoding }
import ./machine { Machine, Run }
import ./samples { Sample }
import ./semantics { state_after }
import ./wishes { Mistake }

pub data Trial { sample: read Sample, image: Image, run: Run }

pub fn assemble_samples(design: Design, encoding: Encoding) -> List<Image> {
  proved require design.is_sound() and encoding.meets(design.wishes)

  // Each sample gets an image, which decodes as its lines.
  claim if succeeds {
    result.size == design.samples.size and every at, image in result {
      any addresses: List<Int> {
        assembler.spells(image.words, design.samples[at].lines, addresses, encoding)
      }
    }
  }

  design.samples.map(sample => {
    assembler.assemble(sample, encoding) catch Mistake { place, problem } {
      if not would_narrowing_help(design, sample, encoding) { fail Mistake { place, problem } }
      remedy = "it assembles with the minimum fields, so try max_bits"
      fail Mistake { place, problem: "{problem}; {remedy}" }
    }
  })
}

// Widths are chosen by size alone, and so can take away extension words that an offset relied on.
fn would_narrowing_help(design: Design, refused: Sample, encoding: Encoding) -> Bool {
  proved require design.is_sound() and refused.suits(design.wishes)

  narrowest = design.wishes.map(wish => wish.narrowest())
  if narrowest == encoding.constant_widths() { return false }

  minimal = Encoding.of(design.reserved, design.wishes, narrowest) else panic("wider fields fit")
  _ = assembler.assemble(refused, minimal) catch _ { return false }
  true
}

pub fn run_samples(design: Design, encoding: Encoding, max_steps: Size) -> List<Trial> {
  proved require design.is_sound() and encoding.meets(design.wishes)

  // Each sample gets a trial, whose image decodes as its lines.
  claim if succeeds {
    result.size == design.samples.size and every at, trial in result {
      any addresses: List<Int> {
        assembler.spells(trial.image.words, design.samples[at].lines, addresses, encoding)
      }
    }
  }

  // Those are the images that `--image` prints from.
  claim if succeeds {
    any assemble_samples(_, used) returned images {
      identical(used, encoding) and every at, trial in result { trial.image == images.get(at) }
    }
  }

  // And what's run is that image, in this encoding.
  claim if succeeds {
    every at, trial in result {
      trial.sample == design.samples[at]
        and trial.run.is_ended_in(
          state_after(max_steps, trial.image.words, design.wishes, encoding)
        )
    }
  }

  images = assemble_samples(design, encoding)
  machine = Machine(design.wishes, encoding)
  var trials = List<Trial>()
  for at, image in take images {
    run = machine.run(image.words, max_steps)
    trials.push(Trial { sample: design.samples[at], image, run })
  }

  trials
}

pub fn Trial.has_passed(self) -> Bool {
  @run.ending == :halted
    and (@sample.expected_output is none or @sample.expected_output == @run.output)
}
