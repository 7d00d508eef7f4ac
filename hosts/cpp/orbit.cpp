// A small caller. It takes standard input, prints lines on standard output and reports on standard
// error. It exits with 1 if anything was refused, and with 2 if it couldn't do its job.
#include <cstdio>
#include <iostream>

#include "orbitlines.hpp"

using orbitlines::items;
using orbitlines::view;

// Begins a report on a source or a refusal.
template <class Placed>
static std::ostream &report_on(const Placed &piece) {
  if (piece.last_line_number == piece.line_number) return std::clog << "line " << piece.line_number;
  return std::clog << "lines " << piece.line_number << '-' << piece.last_line_number;
}

static bool read_email(std::string_view message, bool unwraps) {
  auto reading = unwraps ? orbitlines::read_unwrapped(message) : orbitlines::read(message);
  for (const auto &record : items(reading->records)) {
    for (const auto &source : {record.first, record.second}) {
      std::cout << view(source.restored) << '\n';
      if (source.was_respaced) report_on(source) << ": spacing restored\n";
    }
  }

  for (const auto &refusal : items(reading->refusals)) {
    report_on(refusal) << ": refused: " << orbitlines::describe(refusal.problem) << '\n';
    if (refusal.problem.kind == orbitlines_Problem_ambiguous) {
      for (const auto &line : items(refusal.problem.ambiguous)) std::clog << "  " << view(line) << '\n';
    }
  }
  return reading->refusals.size == 0;
}

static bool write_records(std::string_view text) {
  bool is_all_written = true;
  auto records = orbitlines::split_kvn(text);
  for (const auto &record : items(*records)) {
    try {
      auto written = orbitlines::write(record.fields);
      std::cout << view(written->first) << '\n' << view(written->second) << '\n';
      for (const auto &change : items(written->changes)) {
        std::clog << "line " << record.line_number << ": " << orbitlines::describe(change) << '\n';
      }
    } catch (const orbitlines::Refused &refused) {
      std::clog << "line " << record.line_number << ": refused: " << refused.what() << '\n';
      is_all_written = false;
    }
  }
  return is_all_written;
}

static std::string standard_input() {
  std::string text;
  char chunk[1 << 16];
  while (size_t size = std::fread(chunk, 1, sizeof chunk, stdin)) text.append(chunk, size);
  if (std::ferror(stdin)) throw std::runtime_error("can't read the input");
  return text;
}

int main(int argc, char **argv) try {
  std::ios::sync_with_stdio(false);
  bool unwraps = argc == 3 && std::string_view(argv[1]) == "read" && std::string_view(argv[2]) == "--unwrap";
  std::string_view command = argc == 2 || unwraps ? argv[1] : "";
  if (command != "read" && command != "write") {
    throw std::runtime_error("usage: orbit read [--unwrap] < EMAIL, or orbit write < KVN");
  }

  bool is_all_used = command == "read" ? read_email(standard_input(), unwraps) : write_records(standard_input());
  if (!std::cout.flush() || !std::clog.flush()) throw std::runtime_error("can't write the output");
  return is_all_used ? 0 : 1;
} catch (const std::exception &error) {
  std::clog << error.what() << '\n';
  return 2;
}
