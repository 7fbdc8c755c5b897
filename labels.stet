// Decides which labels of a column are crowded among some candidates.

must not panic

part leftovers/labels

import bitset { BitSet }
import ./independence { Standard, ln_choose, surprise_of }

// Any one or two records have much in common by luck.
pub const min_label_members = 3

// A label only counts as absent from part of a box if it's this many times as common in the rest.
const lopsided_density = 2.0

// How many of some records are candidates. These are floats, since they're only used for odds.
pub data Share { candidates: F64, records: F64 }

fn Share.without(self, part: Share) -> Share {
  Share { candidates: @candidates - part.candidates, records: @records - part.records }
}

fn Share.outdoes(self, other: Share, density: F64) -> Bool {
  (observed, predicted) = (@candidates * other.records, other.candidates * @records)
  observed > predicted and observed >= density * predicted
}

// Returns -ln of the chance of so many candidates here, if these and some other records were alike.
fn Share.surprise_over(self, other: Share) -> F64 {
  if not @outdoes(other, 1.0) { return 0.0 }
  surprise_of(@records + other.records, @records, @candidates + other.candidates, @candidates)
}

// How some candidates are spread over the labels of one column. It only lists the bins that they
// have, since a column may have as many as there are records.
pub data Census {
  column: Size,
  choices: Size,  // How many of the column's labels have enough records to be in a set.
  whole: Share,   // For the records that have a value in the column.
  shares: Map<Size, Share>,
}

pub fn Census.share_of(self, bins: [Size]) -> Share {
  shares = bins.filter_map(bin => @shares.get(bin))
  Share {
    candidates: shares.sum(share => share.candidates),
    records: shares.sum(share => share.records),
  }
}

pub fn Census.has_over_a_third(self, bins: [Size]) -> Bool {
  @share_of(bins).candidates * 3.0 > @whole.candidates
}

pub fn Census.surprise(self, bins: [Size]) -> F64 {
  share = @share_of(bins)
  share.surprise_over(@whole.without(share))
}

// Returns the labels that are `density` times as common among the candidates as in the whole
// column, and by more than chance.
pub fn Census.earners(self, density: F64, min_surprise: F64) -> List<Size> {
  claim every bin in result { @shares.has(bin) }

  bins = @shares.keys().filter(bin => {
    @shares.get(bin) is some(share)
      and share.candidates >= F64(min_label_members)
      and share.outdoes(@whole, density)
      and share.surprise_over(@whole.without(share)) >= min_surprise
  })

  bins.sorted()
}

// Among many labels, some earn a place by luck. So each also has to stand out from those that earn
// none, by more than the luckiest label would.
pub fn Census.crowded(self, density: F64, standard: Standard) -> List<Size> {
  claim every bin in result { @shares.has(bin) }

  earners = @earners(density, standard.min_label_surprise)
  rest = @whole.without(@share_of(earners))
  earners.filter(bin => {
    share = @share_of([bin])
    share.outdoes(rest, standard.min_density) and share.surprise_over(rest) >= @luck(standard)
  })
}

// Returns the labels that have a share of the evidence that they'll need.
pub fn Census.hinted(self, density: F64, share: F64, standard: Standard) -> List<Size> {
  claim every bin in result { @shares.has(bin) }

  @earners(density, share * @luck(standard))
}

// Whether a label's records keep out of a part of the candidates: it's no more common there than in
// the whole column, and far more common among the others.
pub fn Census.is_absent_from(self, part: Census, bin: Size, standard: Standard) -> Bool {
  own = @share_of([bin])
  in_column = Share { candidates: own.records, records: @whole.records }
  in_part = Share { candidates: part.share_of([bin]).candidates, records: part.whole.candidates }
  elsewhere = Share { candidates: own.candidates, records: @whole.candidates }.without(in_part)
  not in_part.outdoes(in_column, 1.0)
    and elsewhere.outdoes(in_part, lopsided_density)
    and elsewhere.surprise_over(in_part) >= @luck(standard)
}

// The surprise that one of the column's labels reaches by luck, at the false alarm rate.
fn Census.luck(self, standard: Standard) -> F64 { standard.min_label_surprise + F64(@choices).ln() }
