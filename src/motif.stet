// A figure that has been given a name, so that it can be placed.
import ./figure { Figure }
import ./geometry { Point, Pose }

// `size` is the frame that the motif is turned and flipped in. Its lines may reach beyond it.
pub data Motif { figure: Figure, size: Point, is_one_way: Bool }

// Poses the motif's frame, and puts its top left corner at `at`.
pub fn Motif.placed(self, pose: Pose, at: Point) -> Figure {
  @figure.moved(geometry.pose_frame(@size, pose, at))
}
