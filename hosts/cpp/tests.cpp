// Tests what C++ sees of the library. test/hosts.sh builds this with checks for leaks and bad memory.
#include <cstdlib>
#include <iostream>
#include <thread>
#include <vector>

#include "orbitlines.hpp"

using orbitlines::view;

#define EXPECT(condition)                                                     \
  do {                                                                        \
    if (!(condition)) {                                                       \
      std::cerr << __FILE__ << ":" << __LINE__ << ": failed: " #condition "\n"; \
      std::exit(1);                                                           \
    }                                                                         \
  } while (false)

static const std::string iss_1 = "1 25544U 98067A   08264.51782528 -.00002182  00000-0 -11606-4 0  2927";
static const std::string iss_2 = "2 25544  51.6416 247.4627 0006703 130.5360 325.0288 15.72125391563537";

static void fields_arrive_as_exact_integers() {
  auto reading = orbitlines::read(
      "> 1 25544U 98067A 08264.51782528 -.00002182 00000-0 -11606-4 0 2927\r\n"
      "Gr\xFC\xDF" "e, which isn't UTF-8\r\n" + iss_2);
  EXPECT(reading->records.size == 1 && reading->refusals.size == 0);

  const auto &record = reading->records.data[0];
  EXPECT(view(record.first.restored) == iss_1 && record.first.was_respaced);
  EXPECT(record.second.line_number == 3 && !record.second.was_respaced);

  const auto &[first, second] = record.elements;
  EXPECT(first.satellite == 25544 && view(first.designator.value.piece) == "A");
  EXPECT(first.epoch.year == 2008 && first.epoch.day == 264'51782528);
  EXPECT(first.mean_motion_dot == -2182);
  EXPECT(first.bstar.mantissa == -11606 && first.bstar.exponent == -9);
  EXPECT(second.inclination == 51'6416 && second.eccentricity == 6703 && second.mean_motion == 15'72125391);
}

static void refusals_have_reasons() {
  auto reading = orbitlines::read(iss_1 + "\n" + iss_2.substr(0, 68) + "0");
  EXPECT(reading->records.size == 0 && reading->refusals.size == 2);
  EXPECT(reading->refusals.data[0].problem.kind == orbitlines_Problem_partner_refused);
  EXPECT(orbitlines::describe(reading->refusals.data[1].problem) == "the checksum is wrong");
  EXPECT(orbitlines::read({})->refusals.size == 0);
}

static void run_all() {
  fields_arrive_as_exact_integers();
  refusals_have_reasons();
}

int main() {
  run_all();

  std::vector<std::thread> threads;
  for (int n = 0; n < 4; n++) {
    threads.emplace_back([] {
      for (int round = 0; round < 200; round++) run_all();
    });
  }
  for (auto &thread : threads) thread.join();
  std::cout << "The C++ tests passed.\n";
}
