// The C side of slack_syscalls.stet.
// cc:
#include "stet.h"
#include <errno.h>
#include <fcntl.h>
#include <inttypes.h>
#include <stdio.h>
#include <string.h>
#include <sys/prctl.h>
#include <unistd.h>

static StetOutcome slack_syscalls_write_timer_slack(int64_t pid, int64_t nanos,
                                                    StetOutcome ok(void)) {
  char path[64], digits[32];
  snprintf(path, sizeof path, "/proc/%" PRId64 "/timerslack_ns", pid);
  int size = snprintf(digits, sizeof digits, "%" PRId64, nanos);

  int file = open(path, O_WRONLY | O_CLOEXEC);
  if (file < 0) return stet_fail("%s", strerror(errno));

  ssize_t written = write(file, digits, size);
  int cause = errno;
  close(file);

  if (written == size) return ok();
  if (written >= 0) return stet_fail("only part of the number was taken");
  return stet_fail("%s%s", strerror(cause), cause == EPERM ? " (it takes CAP_SYS_NICE)" : "");
}

static void slack_syscalls_set_timer_slack(int64_t nanos) {
  prctl(PR_SET_TIMERSLACK, (unsigned long)nanos, 0UL, 0UL, 0UL);
}
