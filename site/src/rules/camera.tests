import ./animal { Animal }
import ./limp
import ./silhouette { silhouette_of }

fn shows(camera: Camera, points: [Point]) -> Bool {
  points.map(point => camera.to_screen(point)).all(pixel => {
    0.0 < pixel.x < camera.size.x and 0.0 < pixel.y < camera.size.y
  })
}

test "a laptop shows the whole animal, and a phone shows the loop large" {
  points = silhouette_of(each(Animal.all)).points
  expect shows(Camera.for_tying(points, vec2(900.0, 560.0)), points)
  phone = Camera.for_tying(points, vec2(360.0, 380.0))
  expect shows(phone, limp.points) and phone.scale > 0.9
}

test "a pixel and its place in the picture agree" {
  camera = Camera { size: vec2(800.0, 600.0), center: vec2(10.0, -20.0), scale: 2.0 }
  expect camera.to_screen(vec2(60.0, 0.0)) == vec2(500.0, 340.0)
  expect camera.to_picture(vec2(500.0, 340.0)) == vec2(60.0, 0.0)
}
