#!/bin/sh
# Builds large_elements.stet as a library that imports the package, and calls it from Python, C
# and Wasm with 8 MiB of stack. Any arguments are passed to each build.

package=$(pwd)
dir=$(mktemp -d)
trap 'rm -rf "$dir"' EXIT

cd "$dir" || exit 1
stet new . package empty --name large > /dev/null || exit 1
stet add "$package" local/axes > /dev/null || exit 1
imports='s|^import axes|import local/axes|; s|^import ../test/|import ./|'
sed "$imports" "$package/stress/large_elements.stet" > large.stet
sed "$imports" "$package/test/requests.stet" > requests.stet

cat > host.py <<'END'
import concurrent.futures, threading, stet_large

threading.stack_size(8 << 20)
concurrent.futures.ThreadPoolExecutor().submit(stet_large.check).result()
END

cat > host.c <<'END'
#include "large.h"
#include <pthread.h>

static void *check(void *unused) {
  large_check();
  return unused;
}

int main(void) {
  pthread_attr_t attributes;
  pthread_t thread;
  return pthread_attr_init(&attributes) || pthread_attr_setstacksize(&attributes, 8 << 20)
    || pthread_create(&thread, &attributes, check, NULL) || pthread_join(thread, NULL);
}
END

mkdir host
printf 'import ../large\n\nfn main() { large.check() }\n' > host/main.stet

try_python() {
  stet build large.stet --lib python -o python "$@" \
    && python3 -m zipfile -e python/*.whl python/unpacked \
    && PYTHONPATH=python/unpacked python3 host.py
}

# The header has the most stack that a call could take, by any path through the package. README.md
# allows 230 elements and 100 KB.
fits_readme() {
  needed=$(awk '$2 == "large_stet_stack" { print $3 }' c/large.h)
  echo "A call needs $needed bytes of stack."
  [ "$needed" -le $((230 * 32 * 1024 + 100 * 1024)) ]
}

try_c() {
  stet build large.stet --lib c -o c "$@" \
    && fits_readme \
    && cc -iquote c host.c c/large_rt.c c/liblarge.a -pthread -o c/host \
    && c/host
}

# A Wasm build is refused if any call could need more than 8 MiB.
try_wasm() {
  stet build large.stet --lib wasm -o wasm "$@" && stet run host/main.stet --wasm
}

status=0
for host in python c wasm; do
  "try_$host" "$@" || { echo "FAILED: $host $*"; status=1; }
done

exit $status
