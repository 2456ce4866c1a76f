// A layout's chosen parts, and the builds that their tolerances allow.
import ./circuit { Circuit }
import ./component { Component }
import ./layout { Layout }
import ./stock { Item }

// Where a part's value lies in its tolerance.
pub type Shift = stated | bottom | top

// A shift for each of a layout's parts.
pub type Build = List<Shift>

pub data Part { stated: Component, percent: F64 }

pub fn Part.varies(self) -> Bool { @percent > 0.0 }

fn Part.at(self, shift: Shift) -> Component {
  match shift {
    :stated => @stated
    :bottom => Component { ..@stated, value: @stated.value * (1.0 - @percent / 100.0) }
    :top => Component { ..@stated, value: @stated.value * (1.0 + @percent / 100.0) }
  }
}

pub type Kit { pub readonly layout: read Layout, pub readonly parts: List<Part> }

// `picks` has a position in the stock list for each of the layout's parts.
pub fn Kit.new(stock: [Item], layout: Layout, picks: [Size]) -> Kit {
  parts = picks.map(pick => Part {
    stated: stock[pick].component,
    percent: stock[pick].tolerance?.percent else 0.0,
  })

  Kit { layout, parts }
}

pub fn Kit.varies(self) -> Bool { @parts.any(part => part.varies()) }

pub fn Kit.stated(self) -> Build { List.filled(@parts.size, Shift.stated) }

// The stated build, and then every combination of bottoms and tops. A part that doesn't vary stays
// as stated, so no build is listed twice.
pub fn Kit.builds(self) -> List<Build> {
  claim result.size >= 1 and result[0] == @stated()
  claim every build: Build {
    if is_corner(build, @parts) { result.has(build) }
  }

  var corners: List<Build> = [[]]
  for done, part in @parts {
    invariant every build: Build {
      if is_corner(build, @parts[..done]) { corners.has(build) }
    }

    prove every build: Build {
      if is_corner(build, @parts[..done + 1]) { corners.has(build[..done].list()) }
    }

    corners = if part.varies() {
      extended(corners, :bottom) + extended(corners, :top)
    } else {
      extended(corners, :stated)
    }
  }

  stated = @stated()
  [stated].list() + corners.filter(corner => corner != stated)
}

// Makes one of this kit's builds from another kit's, in which different parts may vary. Either end
// will do for a part that only varies here.
pub fn Kit.corner_near(self, build: [Shift]) -> Build {
  claim is_corner(result, @parts)

  List.filled_by(@parts.size, index => {
    if not @parts[index].varies() { return Shift.stated }
    if build[index] is :top { :top } else { :bottom }
  })
}

// Whether each part that has a tolerance is at one end of it.
pub spec fn is_corner(build: [Shift], parts: [Part]) -> Bool {
  build.size == parts.size
    and every index, part in parts { (build[index] is :bottom | :top) == (part.percent > 0.0) }
}

fn extended(builds: [Build], shift: Shift) -> List<Build> {
  claim every build: Build {
    if build.last() == some(shift) and any start in builds { start == build[..build.size - 1] } {
      result.has(build)
    }
  }

  builds.map(build => build + [shift])
}

pub fn Kit.circuit(self, build: [Shift]) -> Circuit {
  claim every stated: List<Component> {
    if stated.size == @parts.size and every index, part in @parts {
      build[index] is :stated and identical(stated[index], part.stated)
    } {
      identical(result, Circuit(@layout, stated))
    }
  }

  Circuit(@layout, List.filled_by(@parts.size, index => @parts[index].at(build[index])))
}
