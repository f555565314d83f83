import ./animal { Animal }
import ./limp
import ./silhouette { silhouette_of }

test "a laptop shows the whole animal, and a phone shows the loop large" {
  points = silhouette_of(each(Animal.all)).points
  expect Camera.for_tying(points, vec2(900.0, 560.0)).shows(points)
  phone = Camera.for_tying(points, vec2(360.0, 380.0))
  expect phone.shows(limp.points) and not phone.shows(points) and phone.scale > 0.9
}

test "a short laptop still shows the whole animal, and leaves room under it for the master's card" {
  points = silhouette_of(each(Animal.all)).points
  height = each(480.0, 636.0, 900.0)
  camera = Camera.for_tying(points, vec2(790.0, height))
  expect camera.shows(points) and points.all(point => camera.to_screen(point).y < height - 54.0)
}

test "a pixel and its place in the picture agree" {
  camera = Camera { size: vec2(800.0, 600.0), center: vec2(10.0, -20.0), scale: 2.0 }
  expect camera.to_screen(vec2(60.0, 0.0)) == vec2(500.0, 340.0)
  expect camera.to_picture(vec2(500.0, 340.0)) == vec2(60.0, 0.0)
}
