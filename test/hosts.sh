#!/bin/sh
set -e
# Builds the library for C++, and runs the C++ caller's tests, its demo and README.md's example.

stet build --lib c director.stet -o dist/c
compile="c++ -std=c++20 -O1 -Wall -Wextra -Werror -isystem dist/c"

$compile hosts/cpp/tests.cpp dist/c/libdirector.a -pthread -o dist/tests
dist/tests

$compile hosts/cpp/demo.cpp dist/c/libdirector.a -pthread -o dist/demo
dist/demo | diff hosts/cpp/demo.txt -

# README.md's example has to print what's shown below it.
block() { sed -n "/^\`\`\`$1\$/,/^\`\`\`\$/p" README.md | sed '1d;$d'; }
block cpp > dist/example.cpp
$compile -I hosts/cpp dist/example.cpp dist/c/libdirector.a -pthread -o dist/example
dist/example > dist/example.txt
block text | diff - dist/example.txt
