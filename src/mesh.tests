import ./samples

fn is_close(actual: F64, expected: F64) -> Bool { (actual / expected - 1.0).abs() < 1e-3 }

fn joules_per_degree(mesh: Mesh, part: Part) -> F64 {
  mesh.cells.filter(cell => cell.part == part).sum(cell => cell.joules_per_degree)
}

test "the slices hold as much heat as what they were cut from" {
  mesh = Mesh(samples.insulated_crate())
  foam = (0.8 * 1.0 * 0.3 - 0.6 * 0.8 * 0.1) * 30.0 * 1400.0
  plywood = (0.824 * 1.024 * 0.324 - 0.8 * 1.0 * 0.3) * 550.0 * 1600.0
  expect is_close(joules_per_degree(mesh, :wall), foam + plywood)
  expect is_close(joules_per_degree(mesh, :panel), 0.0035 * 650.0 * 1700.0)
}

test "each cell's hub is the next air after it" {
  mesh = Mesh(each(samples.foil_bag(), samples.double_crate()))
  spaces = mesh.spaces.map(space => space.cell)
  for at, cell in mesh.cells { expect spaces.has(at) == (cell.part == :air) }
  for at in 0..mesh.inner_air() {
    expect mesh.cells[at].hub == spaces.first_where(space => space > at)
  }
}

test "the panel touches only the air, and on both of its faces" {
  mesh = Mesh(samples.double_crate())
  front = mesh.cells.find_where(cell => cell.part == :panel) else panic("there's a panel")
  (paint, back) = (mesh.cells[front - 1], mesh.cells[front + 16])
  expect paint.part == :panel_face and back.part == :panel_face
  expect mesh.cells[front - 2].heat.to_next == 0.0

  expect paint.heat.to_hub > 0.0 and is_close(back.heat.to_hub, paint.heat.to_hub)
  to_air = mesh.panel_part(mesh.cells.map(cell => cell.heat.to_hub))
  expect to_air.all(conductance => conductance == 0.0)
}

test "the panel absorbs its share of water, and paint slows only its front" {
  mesh = Mesh(samples.foil_bag())
  absorbed = mesh.panel_part(mesh.cells.map(cell => cell.absorbs_nanograms)).sum()
  expect is_close(absorbed, 0.0035 * 650.0 * 0.18 * 1e12)

  front = mesh.cells.find_where(cell => cell.part == :panel) else panic("there's a panel")
  (paint, back) = (mesh.cells[front - 1].vapor.to_next, mesh.cells[front + 15].vapor.to_next)
  expect (paint / (60.0 * 2e-10 * 0.35 / 2.0 * 1e12) - 1.0).abs() < 0.01
  expect back > 100.0 * paint
}
