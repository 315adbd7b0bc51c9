#!/bin/sh
set -e
# Builds the library for C++, and runs the C++ caller's tests and demo.

stet build --lib c director.stet -o dist/c
compile="c++ -std=c++20 -O1 -Wall -Wextra -Werror -isystem dist/c"

$compile hosts/cpp/tests.cpp dist/c/libdirector.a -pthread -o dist/tests
dist/tests

$compile hosts/cpp/demo.cpp dist/c/libdirector.a -pthread -o dist/demo
dist/demo | diff hosts/cpp/demo.txt -
