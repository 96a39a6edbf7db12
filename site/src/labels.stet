// How parts and readings are written outside the drawing.
import ./job
import ./logbook { Reading }

pub view PartName(number: Int) {
  part = job.drawn.parts.get(number) else return

  <span class="part-name"><span class="numeral">"{number}"</span>" {part.name}"</span>
}

pub view ReadingWord(reading: Reading) {
  <span class="reading {reading.name}">{reading.name}</span>
}
