// For a plan that's written by hand, with nothing in the drawer.
pub fn job_on(wall: Wall, take method: Method) -> Job { Job { wall, drawer: Drawer(), method } }
