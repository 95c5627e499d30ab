// Checks single cases, and counts how many drawn ones go wrong.
#pragma once

#include <algorithm>
#include <array>
#include <atomic>
#include <cstdio>
#include <cstdlib>
#include <functional>
#include <string>
#include <thread>
#include <vector>

#include "dice.hpp"

inline std::atomic<int> failures = 0;

// What a suite's `main` returns.
inline int exit_code() { return failures == 0 ? EXIT_SUCCESS : EXIT_FAILURE; }

// After the condition come a format and its values, which say which case this is.
#define CHECK(condition, ...)                                                              \
  do {                                                                                     \
    if (condition) break;                                                                  \
    failures++;                                                                            \
    std::printf("FAILED %s, line %d: %s, with ", __func__, __LINE__, #condition);          \
    std::printf(__VA_ARGS__);                                                              \
    std::puts("");                                                                         \
  } while (false)

// Checks that no more than `allowed` of the seeds from 0 up to `draws` go wrong. It tries four at a time.
inline void check_rate(const char* title, size_t allowed, unsigned draws, std::function<bool(Dice&)> is_right) {
  std::vector<char> was_right(draws);
  std::atomic<unsigned> next = 0;
  auto work = [&] {
    for (unsigned seed = next++; seed < draws; seed = next++) {
      Dice dice{seed};
      was_right[seed] = is_right(dice);
    }
  };
  std::array<std::thread, 4> threads;
  for (std::thread& thread : threads) thread = std::thread(work);
  for (std::thread& thread : threads) thread.join();

  std::string seeds;
  for (unsigned seed = 0; seed < draws; seed++) {
    if (!was_right[seed]) seeds += " " + std::to_string(seed);
  }
  const size_t wrong = std::ranges::count(was_right, false);
  std::printf("%s: %zu of %u wrong\n", title, wrong, draws);
  CHECK(wrong <= allowed, "%s, at seeds%s", title, seeds.c_str());
}
