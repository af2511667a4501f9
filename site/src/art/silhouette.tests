test "different bodies never share a silhouette" (a: Body, b: Body) {
  expect (Form(a).silhouette() == Form(b).silhouette()) == (a == b)
}

test "only the scaly are drawn without feathers" (body: Body) {
  shape = Form(body).silhouette()
  expect shape.plumes.is_empty() == (body.plumage == :scales)
  expect shape.wing.is_empty() == (body.plumage == :scales)
}

test "a bigger body is drawn bigger" (a: Body, b: Body) {
  expect (Form(a).silhouette().scale > Form(b).silhouette().scale) == (a.size > b.size)
}

test "one body melts into another" (a: Body, b: Body) {
  expect Form(a).toward(Form(b), 0.0) == Form(a) and Form(a).toward(Form(b), 1.0) == Form(b)
  halfway = Form(a).toward(Form(b), 0.5).silhouette()
  expect not (halfway.body + halfway.wing + halfway.plumes + halfway.far_limbs).contains("NaN")
}
