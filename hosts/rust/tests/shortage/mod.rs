//! Imitates a container's limit on tasks. While the working directory has a file `threads-left`,
//! only that many more threads can be started, and a refusal leaves a file `refused`. A test links
//! this in, or builds it by itself to preload into the router.
use std::ffi::{c_char, c_int, c_void};
use std::{fs, mem};

type Pointer = *mut c_void;
type Create = unsafe extern "C" fn(Pointer, Pointer, Pointer, Pointer) -> c_int;

const EAGAIN: c_int = 11;
const RTLD_NEXT: Pointer = -1isize as Pointer;

extern "C" {
    fn dlsym(handle: Pointer, name: *const c_char) -> Pointer;
}

#[no_mangle]
unsafe extern "C" fn pthread_create(
    thread: Pointer,
    attributes: Pointer,
    start: Pointer,
    argument: Pointer,
) -> c_int {
    match fs::read_to_string("threads-left").map(|text| text.parse::<u32>()) {
        Err(_) => {}
        Ok(Ok(left @ 1..)) => fs::write("threads-left", (left - 1).to_string()).unwrap(),
        Ok(_) => {
            _ = fs::write("refused", "");
            return EAGAIN;
        }
    }
    let real: Create = mem::transmute(dlsym(RTLD_NEXT, c"pthread_create".as_ptr()));
    real(thread, attributes, start, argument)
}
