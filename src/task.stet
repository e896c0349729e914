// What a line of an estimate can price.
import json { Json }
import sql { Row }
import ./names { Code, Name }

pub type Dimension = area | length | volume | count | time
pub Dimension is Json
pub Dimension is Row

pub type Percent = Int where 1 <= it <= 100

// A basic task, and its share of the price of the task that includes it.
pub data Part is Json { task: Code, percent: Percent }

pub type Parts = List<Part> where it.sum(part => part.percent) == 100, "must add up to 100 percent"

// A task is either basic, such as a tear-off, or a bundle of basic ones, such as a whole roof.
pub data Task is Json {
  code: Code,
  name: Name,
  work: Code,  // An area's lines are compared with each other if their tasks have the same work.
  dimension: Dimension,
  parts: Parts,  // A basic task is its own only part.
}

pub fn Task.is_basic(self) -> Bool { @parts.all(part => part.task == @code) }

// Every part covers its bundle's whole measurement, and is compared in its bundle's group.
pub fn Task.can_include(self, part: Task) -> Bool {
  part.is_basic() and part.work == @work and part.dimension == @dimension
}
