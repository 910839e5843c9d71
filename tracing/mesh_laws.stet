// What follows from a mesh being valid, in terms of its samples.

part of mesh

// There's one crossing at each site that a contour should pass through, and none anywhere else.
pub proof fn crossings_match_the_data(mesh: Mesh, site: Site) {
  require mesh.is_valid()

  claim mesh.indexes.has(site) == mesh.grid.is_crossed(site)
  claim if mesh.indexes.get(site) is some(i) {
    i < mesh.crossings.size and mesh.crossings[i].site == site
  }

  (ahead, behind) = (site.entry, site.entry.across())
  sites_laws.cells_show_crossings(mesh.grid, site)
  prove if edge_at(mesh.cells, ahead) is some(edge) {
    edge.is_indexed(ahead, mesh.indexes) and edge.has(ahead, site) == mesh.grid.is_crossed(site)
      or edge.from <= edge.to
  }

  prove if edge_at(mesh.cells, behind) is some(edge) { edge.is_indexed(behind, mesh.indexes) }
}

pub spec fn Mesh.has_previous(self, index: Int) -> Bool {
  any crossing in @crossings { crossing.next == index }
}

// A crossing has a link out just if there's a known cell ahead, and that stays on its level.
pub proof fn links_out(mesh: Mesh, i: Size) {
  require mesh.is_valid(), i < mesh.crossings.size

  spec crossing = mesh.crossings[i]
  claim mesh.indexes.get(crossing.site) == i and crossing.level == crossing.site.level
  claim crossing.site.holds(crossing.point)
  claim (crossing.next is not none) == mesh.grid.has_cell(crossing.site.entry.cell)
  claim if crossing.next is some(next) {
    next < mesh.crossings.size
      and next != i
      and mesh.crossings[next].level == crossing.level
      and mesh.grid.leads(crossing.site, mesh.crossings[next].site)
  }
}

// No crossing has two links in.
pub proof fn links_never_merge(mesh: Mesh, i: Size, j: Size) {
  require mesh.is_valid(), i < mesh.crossings.size, j < mesh.crossings.size

  claim if mesh.crossings[i].next is not none and mesh.crossings[i].next == mesh.crossings[j].next {
    i == j
  }

  links_out(mesh, i)
  links_out(mesh, j)

  // Links follow the grid's contours, which never merge.
  if mesh.crossings[i].next is some(next) {
    sites_laws.contours_never_merge(
      mesh.grid,
      mesh.crossings[i].site,
      mesh.crossings[j].site,
      mesh.crossings[next].site,
    )
  }
}

// A crossing has a link in just if there's a known cell behind.
pub proof fn links_in(mesh: Mesh, i: Size) {
  require mesh.is_valid(), i < mesh.crossings.size

  spec site = mesh.crossings[i].site
  claim mesh.has_previous(i) == mesh.grid.has_cell(site.entry.across().cell)

  crossings_match_the_data(mesh, site)
  prove every j, crossing in mesh.crossings {
    if crossing.next == i { mesh.grid.has_cell(site.entry.across().cell) }
  } by {
    links_out(mesh, j)
  }

  if mesh.grid.has_cell(site.entry.across().cell) {
    from = mesh.grid.site_before(site)
    sites_laws.contours_come_from_somewhere(mesh.grid, site)
    crossings_match_the_data(mesh, from)
  }
}
