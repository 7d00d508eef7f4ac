// A small caller. It takes standard input, prints lines on standard output and reports on standard
// error. It exits with 1 if anything was refused, and with 2 if it couldn't do its job.
#include <cstdio>
#include <iostream>

#include "orbitlines.hpp"

using orbitlines::items;
using orbitlines::view;

static bool read_email(std::string_view message) {
  auto reading = orbitlines::read(message);
  for (const auto &record : items(reading->records)) {
    for (const auto &source : {record.first, record.second}) {
      std::cout << view(source.restored) << '\n';
      if (source.was_respaced) std::clog << "line " << source.line_number << ": spacing restored\n";
    }
  }

  for (const auto &refusal : items(reading->refusals)) {
    std::clog << "line " << refusal.line_number << ": refused: " << orbitlines::describe(refusal.problem) << '\n';
    if (refusal.problem.kind == orbitlines_Problem_ambiguous) {
      for (const auto &line : items(refusal.problem.ambiguous)) std::clog << "  " << view(line) << '\n';
    }
  }
  return reading->refusals.size == 0;
}

static bool write_records(std::string_view text) {
  bool is_all_written = true;
  auto records = orbitlines::split_kvn(text);
  for (const auto &record : items(*records)) {
    try {
      auto written = orbitlines::write(record.fields);
      std::cout << view(written->first) << '\n' << view(written->second) << '\n';
      for (const auto &change : items(written->changes)) {
        std::clog << "line " << record.line_number << ": " << orbitlines::describe(change) << '\n';
      }
    } catch (const orbitlines::Refused &refused) {
      std::clog << "line " << record.line_number << ": refused: " << refused.what() << '\n';
      is_all_written = false;
    }
  }
  return is_all_written;
}

static std::string standard_input() {
  std::string text;
  char chunk[1 << 16];
  while (size_t size = std::fread(chunk, 1, sizeof chunk, stdin)) text.append(chunk, size);
  if (std::ferror(stdin)) throw std::runtime_error("can't read the input");
  return text;
}

int main(int argc, char **argv) try {
  std::ios::sync_with_stdio(false);
  std::string_view command = argc == 2 ? argv[1] : "";
  if (command != "read" && command != "write") {
    throw std::runtime_error("usage: orbit read < EMAIL, or orbit write < KVN");
  }

  bool is_all_used = command == "read" ? read_email(standard_input()) : write_records(standard_input());
  if (!std::cout.flush() || !std::clog.flush()) throw std::runtime_error("can't write the output");
  return is_all_used ? 0 : 1;
} catch (const std::exception &error) {
  std::clog << error.what() << '\n';
  return 2;
}
