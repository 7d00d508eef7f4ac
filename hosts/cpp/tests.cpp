// Tests what C++ sees of the library. test/hosts.sh builds this with checks for leaks and bad memory.
#include <cstdlib>
#include <iostream>
#include <thread>
#include <vector>

#include "orbitlines.hpp"

using orbitlines::view;

#define EXPECT(condition)                                                     \
  do {                                                                        \
    if (!(condition)) {                                                       \
      std::cerr << __FILE__ << ":" << __LINE__ << ": failed: " #condition "\n"; \
      std::exit(1);                                                           \
    }                                                                         \
  } while (false)

static const std::string iss_1 = "1 25544U 98067A   08264.51782528 -.00002182  00000-0 -11606-4 0  2927";
static const std::string iss_2 = "2 25544  51.6416 247.4627 0006703 130.5360 325.0288 15.72125391563537";

static void fields_arrive_as_exact_integers() {
  auto reading = orbitlines::read(
      "> 1 25544U 98067A 08264.51782528 -.00002182 00000-0 -11606-4 0 2927\r\n"
      "Gr\xFC\xDF" "e, which isn't UTF-8\r\n" + iss_2);
  EXPECT(reading->records.size == 1 && reading->refusals.size == 0);

  const auto &record = reading->records.data[0];
  EXPECT(view(record.first.restored) == iss_1 && record.first.was_respaced);
  EXPECT(record.second.line_number == 3 && !record.second.was_respaced);

  const auto &[first, second] = record.elements;
  EXPECT(first.satellite == 25544 && view(first.designator.value.piece) == "A");
  EXPECT(first.epoch.year == 2008 && first.epoch.day == 264'51782528);
  EXPECT(first.mean_motion_dot == -2182);
  EXPECT(first.bstar.mantissa == -11606 && first.bstar.exponent == -9);
  EXPECT(second.inclination == 51'6416 && second.eccentricity == 6703 && second.mean_motion == 15'72125391);
}

static void refusals_have_reasons() {
  auto reading = orbitlines::read(iss_1 + "\n" + iss_2.substr(0, 68) + "0");
  EXPECT(reading->records.size == 0 && reading->refusals.size == 2);
  EXPECT(reading->refusals.data[0].problem.kind == orbitlines_Problem_partner_refused);
  EXPECT(orbitlines::describe(reading->refusals.data[1].problem) == "the checksum is wrong");

  auto joined = orbitlines::read("LANDSAT 8 " + iss_1 + " " + iss_2);
  EXPECT(joined->refusals.size == 1 && joined->refusals.data[0].problem.kind == orbitlines_Problem_shares_line);
  EXPECT(orbitlines::read({})->refusals.size == 0);
}

static void unwrapped_pieces_have_places() {
  auto reading = orbitlines::read_unwrapped(
      "> ISS " + iss_1.substr(0, 43) + "\n> " + iss_1.substr(43) + " " + iss_2 + " was 15.72125391");
  EXPECT(reading->records.size == 1 && reading->refusals.size == 1);

  const auto &[elements, first, second] = reading->records.data[0];
  EXPECT(view(first.restored) == iss_1 && first.was_respaced && !second.was_respaced);
  EXPECT(first.line_number == 1 && first.first_byte == 7 && first.last_line_number == 2);
  EXPECT(second.line_number == 2 && second.first_byte == 30 && second.last_line_number == 2);

  const auto &refusal = reading->refusals.data[0];
  EXPECT(refusal.line_number == 2 && refusal.first_byte == 100 && refusal.last_line_number == 2);
  EXPECT(orbitlines::read_unwrapped({})->refusals.size == 0);
}

static orbitlines::Fields iss_fields() {
  auto reading = orbitlines::read(iss_1 + "\n" + iss_2);
  auto named = orbitlines::named_fields(reading->records.data[0].elements);
  orbitlines::Fields fields;
  for (const auto &field : orbitlines::items(*named)) fields.emplace_back(view(field.name), view(field.value));
  return fields;
}

static orbitlines::Fields iss_with(const std::string &name, const std::string &value) {
  auto fields = iss_fields();
  for (auto &field : fields) {
    if (field.first == name) field.second = value;
  }
  return fields;
}

static void what_was_read_is_written_back() {
  auto written = orbitlines::write(iss_fields());
  EXPECT(view(written->first) == iss_1 && view(written->second) == iss_2 && written->changes.size == 0);
}

static void rounding_carries_and_is_reported() {
  auto written = orbitlines::write(iss_with("EPOCH", "2026-12-31T23:59:59.9999"));
  EXPECT(view(written->first).substr(18, 14) == "27001.00000000");
  EXPECT(orbitlines::epoch_time(written->elements.first.epoch) == 1798761600'000000);
  EXPECT(written->changes.size == 1);

  const auto &change = written->changes.data[0];
  EXPECT(change.field == orbitlines_Field_epoch && change.was_rounded && !change.was_wrapped);
  EXPECT(view(change.given) == "2026-12-31T23:59:59.9999" && view(change.written) == "2027-01-01T00:00:00.000Z");
}

template <class Error, class Call>
static std::string thrown(Call call) {
  try {
    call();
  } catch (const Error &error) {
    return error.what();
  }
  return "";
}

static void bad_input_throws_and_the_library_carries_on() {
  using orbitlines::Refused, orbitlines::Stopped;
  EXPECT(thrown<Refused>([] { orbitlines::write(iss_with("BSTAR", "")); }) == "BSTAR is missing");
  EXPECT(thrown<Refused>([] { orbitlines::write(orbitlines::Fields{}); }) == "NORAD_CAT_ID is missing");
  EXPECT(thrown<Refused>([] { orbitlines::split_kvn("\nBSTAR"); }) == "line 2 isn't of the form NAME = value");
  EXPECT(thrown<Refused>([] { orbitlines::split_kvn("\nBSTAR = 0\nCCSDS_OMM_VERS = 2.0"); }) ==
         "line 2 has a field before the first CCSDS_OMM_VERS, which has to begin each record");
  EXPECT(thrown<Stopped>([] { orbitlines::write(iss_with("BSTAR", "\xFF")); }) != "");
  EXPECT(thrown<Stopped>([] { orbitlines::epoch_time({2027, 366'00000000}); }) != "");
}

static void run_all() {
  bad_input_throws_and_the_library_carries_on();
  what_was_read_is_written_back();
  rounding_carries_and_is_reported();
  fields_arrive_as_exact_integers();
  refusals_have_reasons();
  unwrapped_pieces_have_places();
}

int main() {
  run_all();

  std::vector<std::thread> threads;
  for (int n = 0; n < 4; n++) {
    threads.emplace_back([] {
      for (int round = 0; round < 200; round++) run_all();
    });
  }
  for (auto &thread : threads) thread.join();
  std::cout << "The C++ tests passed.\n";
}
