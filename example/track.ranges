BrakingDistance.speed = 0..320
BrakingDistance.deceleration = 40..150

RouteLength.sections = 50..2800  # Each element.
RouteLength.count = 1..16

RunningTime.metres = 0..50000
RunningTime.speed = 0..320  # A train may be standing still.
