// Makes a pair of a start and each of its leads, and grows it by its best column each time. Trying
// every order instead would visit 2^n blocks for a group of n columns.

part of search

fn Search.start_from(edit self, start: Side, leads: [Lead]) {
  proved require @grid.has_side(start) and are_leads(leads, [start], @grid)

  for lead in leads {
    pair = @new_pair(start, lead) else continue
    rows = @rows_in(pair.block)
    if @is_shadow(pair, rows, @hint_standard()) {
      @shadows.push(pair)
      continue
    }

    if not @has_rival(pair, rows) and @were_grown(pair, rows) {
      @spares.push(pair)
      continue
    }

    // A pair that has most of the table has most of any unrelated pair too.
    if not pair.is_dominant(@standard) { @grown_pairs.push(pair) }
    @grow(pair)
  }
}

// Fits the pair of a start and a lead, unless an earlier one has some of its cells.
fn Search.new_pair(edit self, start: Side, lead: Lead) -> Find? {
  proved require @grid.has_side(start) and @grid.has_side(lead.side)
  proved require start.column() != lead.side.column()
  proved require @grid.is_unrelated_to(lead.side.column(), [start])
  claim if succeeds and result is some(pair) { @is_sound(pair) }

  seed = with_side([start], lead.side)
  key = (seed[0].column(), seed[1].column(), lead.aim)
  earlier = @pair_cores.get_or_insert(key, [])
  @budget.spend(earlier.size)
  if earlier.any(core => overlap(core, seed)) { return none }
  pair = try @fit_seed(seed, lead)
  @pair_cores.get_or_insert(key, []).push(pair.core)
  pair
}

// Adds one column at a time, for as long as one meets the standard. Each stage on the way is kept
// too, unless a narrower find is a better account of the same group.
fn Search.grow(edit self, take find: Find) {
  proved require @is_sound(find)

  var stages = List<Find>()
  while @visited.add(find.block) {
    decreases @grid.columns.size - find.block.size
    invariant @is_sound(find) and every stage in stages { @is_sound(stage) }

    aims: List<Aim> = if find.is_large() { [:dominant, :crowded] } else { [:crowded] }
    grown = @extend(find.block, aims) else {
      @finds.push(find)
      break
    }

    proof pigeonhole_in_range(grown.block, side => side.column(), 0, @grid.columns.size)
    stages.push(replace(edit find, grown))
  }

  var last_kept = find.size()
  for stage in stages.reversed() {
    is_replaced = last_kept * 2 >= stage.size()
      and @is_shadow(stage, @rows_in(stage.block), @standard.for_second_look())
    if is_replaced {
      @shadows.push(stage)
    } else {
      last_kept = stage.size()
      @finds.push(stage)
    }
  }
}

// The column that keeps the most members goes first, so that a group has all of its own columns
// before it's narrowed to its overlap with another.
fn Search.extend(edit self, block: [Side], aims: [Aim]) -> Find? {
  proved require @grid.is_block(block) and @grid.are_unrelated(block)
  claim if succeeds and result is some(find) { @is_sound(find) and find.block.size > block.size }

  for lead in @leads_from(block, aims).sorted_by(lead => (lead.aim is :crowded, -lead.members)) {
    if @fit_freely(with_side(block, lead.side), lead.aim) is some(find) { return find }
  }

  none
}
