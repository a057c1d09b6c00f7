// One shelf's units, second by second. The seconds are grouped in blocks, each with its own total,
// so adding up six hours only has to look inside the block at each end.
import ./reports { Second }
import ./scopes { Period }
import ./shelves { ShelfUnits, max_shelf_units }

const block_size = 512  // in seconds

type BlockNumber = Int where -(1 << 40) <= it <= 1 << 40

fn span_of(number: BlockNumber) -> Period {
  Period { start: number * block_size, end: (number + 1) * block_size }
}

type Block { span: Period, total: ShelfUnits = 0, seconds: Map<Second, ShelfUnits> = Map() }
  claim @total == @seconds.values().sum()
  claim every time, _ in @seconds { @span.has(time) }

spec fn Block.units(self, period: Period) -> Int {
  claim result >= 0

  @seconds.entry_list().sum(entry => if period.has(entry.key) { entry.value } else { 0 })
}

fn Block.total_during(self, period: Period) -> ShelfUnits {
  claim result == @units(period)

  if period.end <= @span.start or @span.end <= period.start { return 0 }
  if period.start <= @span.start and @span.end <= period.end { return @total }
  var total = 0
  for time, units in @seconds {
    invariant 0 <= total and total + _rest.entry_list().sum(entry => entry.value) <= @total

    if period.has(time) { total += units }
  }

  total
}

fn Block.add(edit self, time: Second, change: Int) {
  proved require @span.has(time) and @units(@span) + change <= max_shelf_units
  proved require @units(Period { start: time, end: time + 1 }) + change >= 0
  claim @span == old @span and every period: Period {
    @units(period) == (old self).units(period) + if period.has(time) { change } else { 0 }
  }

  proof one_second(self, time)
  units = (@seconds.get(time) else 0) + change
  if units == 0 { @seconds.swap_remove(time) } else { @seconds[time] = units }
  @total += change
}

proof fn one_second(block: Block, time: Second) {
  claim block.units(Period { start: time, end: time + 1 }) == (block.seconds.get(time) else 0)
}

// A second with no units has no entry, and nor does a block with no such seconds.
pub type Timeline { blocks: Map<BlockNumber, Block> = Map() }
  claim every number, block in @blocks { block.span == span_of(number) }
  claim every period: Period { @units(period) <= max_shelf_units }

pub fn Timeline.new() -> Timeline {
  claim every period: Period { result.units(period) == 0 }

  Timeline {}
}

pub spec fn Timeline.units(self, period: Period) -> Int {
  @blocks.entry_list().sum(entry => entry.value.units(period))
}

pub fn Timeline.is_empty(self) -> Bool {
  claim if result {
    every period: Period { @units(period) == 0 }
  }

  @blocks.is_empty()
}

pub fn Timeline.total(self, period: Period) -> ShelfUnits {
  claim result == @units(period)

  var total = 0
  for _, block in @blocks { total += block.total_during(period) }

  total
}

// A negative `change` takes units away.
pub fn Timeline.add(edit self, time: Second, change: Int) {
  proved require every period: Period {
    if period.has(time) { 0 <= @units(period) + change <= max_shelf_units }
  }

  claim every period: Period {
    @units(period) == (old self).units(period) + if period.has(time) { change } else { 0 }
  }

  number = time.floor_div(block_size)
  proof one_block(self, number, span_of(number))
  proof one_block(self, number, Period { start: time, end: time + 1 })
  edit block = @blocks.get_or_insert(number, Block { span: span_of(number) })
  block.add(time, change)
  if block.seconds.is_empty() { @blocks.swap_remove(number) }
}

// No other block has any units in a period that lies within this one.
proof fn one_block(timeline: Timeline, number: BlockNumber, period: Period) {
  require span_of(number).start <= period.start and period.end <= span_of(number).end
  claim timeline.units(period)
    == if timeline.blocks.get(number) is some(block) { block.units(period) } else { 0 }

  prove every other, block in timeline.blocks { other == number or block.units(period) == 0 }
}
