// Reads and checks a design file.
import json { Json }
import scan
import ./patterns { Pattern }
import ./pins { PinRecord }
import ./samples { Sample, SampleRecord }
import ./wishes { Mistake, Wish }

pub data Design { reserved: List<Pattern>, wishes: List<Wish>, samples: List<Sample> }

data DesignRecord is Json {
  reserved: List<Pattern> = [],
  instructions: List<Wish>,
  samples: List<SampleRecord> = [],
  pins: List<PinRecord> = [],
}

// What fitting and the assembler rely on.
pub spec fn Design.is_sound(self) -> Bool {
  pins.are_apart(@reserved, @wishes) and every sample in @samples { sample.suits(@wishes) }
}

pub fn Design.read(source: [u8]) -> Design {
  claim if succeeds { result.is_sound() }

  // The design is the one in the records.
  claim if succeeds {
    any json.decode_strict<DesignRecord>(_) returned written {
      result.reserved == written.reserved
        and pins.are_attached(written.pins, written.instructions, result.wishes)
        and result.samples.size == written.samples.size
        and every at, sample in result.samples { sample.says(written.samples[at], result.wishes) }
    }
  }

  record = json.decode_strict<DesignRecord>(source) catch e { fail mistake_in(source, e) }
  wishes.check(record.instructions)
  pinned = pins.attach(record.pins, record.instructions)
  pins.check_apart(record.reserved, pinned)
  Design {
    reserved: record.reserved,
    samples: samples.resolve(record.samples, pinned),
    wishes: pinned,
  }
}

fn mistake_in(source: [u8], error: json.Error) -> Mistake {
  // The reason for an unknown field has the line of its name, while the offset is of its value.
  has_line = "{error.reason}".starts_with("line ")
  place = if error.offset is some(offset) and not has_line {
    "line {scan.position(source.utf8_lossy(), offset).line}"
  } else {
    "the design"
  }

  Mistake { place, problem: "{error}" }
}
