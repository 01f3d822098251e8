// A program that's linked with this finds that the system has no random bytes to give, as a board
// may at boot.
#include <errno.h>
#include <sys/types.h>

int getentropy(void *buffer, size_t size) {
  (void)buffer, (void)size;
  errno = ENOSYS;
  return -1;
}

ssize_t getrandom(void *buffer, size_t size, unsigned flags) {
  (void)flags;
  return getentropy(buffer, size);
}
