// The lowest and the highest that the function was at some points, before any weighting.

pub data Heights { lowest: F64 = F64.infinity(), highest: F64 = -F64.infinity() }

pub inline fn Heights.add(edit self, height: F64) {
  (@lowest, @highest) = (min(@lowest, height), max(@highest, height))
}
