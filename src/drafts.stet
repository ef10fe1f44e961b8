// A site's configuration while it's being expanded, held to that site's limits.

// `turns` counts those of all loops together. Only tests use other limits than these.
pub data Limits { turns: Size = 10_000_000, bytes: Size = 100_000_000 }

// A turn or a line would pass a limit. Whoever catches this adds where it happened.
pub data OverLimit { message: Text }

// `is_cut` says that a piece of the last line didn't fit, and was left out.
pub type Draft {
  pub readonly limits: Limits,
  pub readonly text: Text = "",
  pub readonly turns: Size = 0,
  pub readonly is_cut: Bool = false,
}
  claim @turns <= @limits.turns and @text.size <= @limits.bytes

pub fn Draft.new(limits: Limits) -> Draft { Draft { limits } }

pub fn Draft.count_turn(edit self) {
  if @turns == @limits.turns {
    fail OverLimit { message: "this loop passes the limit of {@limits.turns} turns for a site" }
  }

  @turns += 1
}

// A line that's too long only fails at its end, so that a mistake in any of its holes comes first.
pub fn Draft.add(edit self, piece: Str) {
  if piece.size > @limits.bytes - @text.size { @is_cut = true } else { @text.add(piece) }
}

pub fn Draft.end_line(edit self) {
  if @is_cut or @text.size == @limits.bytes {
    fail OverLimit { message: "this line passes the limit of {@limits.bytes} bytes for a site" }
  }

  @text.push('\n')
}
