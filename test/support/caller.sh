# For scripts that release a separate project which has added this package. Source it from the
# package's folder.
#
# Such a release proves again each `proved require` that the program reaches, and the claims that
# those rest on. It doesn't get proofs/found/, so a proof that only just passes here can fail there.

package=$PWD
scratch=$(mktemp -d)
trap 'rm -rf "$scratch"' EXIT

# Releases the program that's on standard input, with an empty cache. $1 names it in the report.
release() (
  folder=$(mktemp -d "$scratch/XXXXXX")
  export STET_CACHE="$folder/cache"
  cd "$folder" && cat > main.stet || exit 1
  if {
    stet new app tool empty && cd app && stet add "$package" tools/systx &&
      cp ../main.stet src/main.stet && stet release
  } > "$folder/log" 2>&1; then
    echo "released: $1"
  else
    cat "$folder/log"
    echo "NOT RELEASED: $1"
    exit 1
  fi
)

# Prints a program that has a kernel and a task, and then these lines.
program() {
  printf 'import tools/systx { Kernel }\n\nfn main() {\n'
  printf '%s\n' 'var kernel = Kernel.new()' 'task = kernel.spawn()' "$@" | sed 's/^./  &/'
  printf '}\n'
}

# Prints README.md's first example, continued by the later ones under the headings that match $1.
examples() {
  awk -v wanted="$1" '
    /^## / { heading = $0 }
    /^```/ { is_code = $0 == "```stet"; count += is_code; next }
    is_code && count == 1 && $0 != "}" { print }
    is_code && count > 1 && heading ~ wanted { print ($0 == "" ? "" : "  " $0) }
    END { print "}" }
  ' "$package/README.md"
}
