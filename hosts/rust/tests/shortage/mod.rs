//! Imitates a container's limit on tasks: no thread can be started while the working directory has a
//! file named `no-threads`. A test links this in, or builds it by itself to preload into the router.
use std::ffi::{c_char, c_int, c_void};
use std::{fs, mem};

type Pointer = *mut c_void;
type Create = unsafe extern "C" fn(Pointer, Pointer, Pointer, Pointer) -> c_int;

const EAGAIN: c_int = 11;
const RTLD_NEXT: Pointer = -1isize as Pointer;

extern "C" {
    fn dlsym(handle: Pointer, name: *const c_char) -> Pointer;
}

#[no_mangle]
unsafe extern "C" fn pthread_create(
    thread: Pointer,
    attributes: Pointer,
    start: Pointer,
    argument: Pointer,
) -> c_int {
    // This fails unless the file is there, and tells the test that a thread was refused.
    if fs::File::options().write(true).open("no-threads").and_then(|file| file.set_len(1)).is_ok() {
        return EAGAIN;
    }
    let real: Create = mem::transmute(dlsym(RTLD_NEXT, c"pthread_create".as_ptr()));
    real(thread, attributes, start, argument)
}
