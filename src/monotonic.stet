// Whatever is dated by the monotonic clock assumes that it only goes forward.
pub fn clock_went_back() -> never { panic("the monotonic clock went back") }
