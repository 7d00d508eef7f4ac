// C++17 over the library's C header. A result frees itself, and a call that stops throws.
// Calls share nothing, so any number of threads may make them at once.
#pragma once

#include <memory>
#include <stdexcept>
#include <string>
#include <string_view>
#include <utility>
#include <vector>

#include "orbitlines.h"

// The C header's types are hidden, and a class can't be more visible than its fields.
#pragma GCC visibility push(hidden)

namespace orbitlines {

// The library couldn't finish a call, as when memory runs out or a field's text isn't UTF-8. Later
// calls aren't affected.
struct Stopped : std::runtime_error {
  using std::runtime_error::runtime_error;
};

// A named-field record can't be used. The message names the field or the line, and says why.
struct Refused : std::runtime_error {
  using std::runtime_error::runtime_error;
};

struct FreeHeap {
  void operator()(orbitlines_Heap *heap) const {
    orbitlines_free_heap(heap);
    delete heap;
  }
};

// A result, along with all the memory that its lists and texts point into.
template <class T>
class Owned {
 public:
  template <class Call, class... Arguments>
  explicit Owned(Call call, Arguments... arguments) : heap_(new orbitlines_Heap{}) {
    if (call(heap_.get(), arguments..., &value_) != orbitlines_RETURNED) throw Stopped(orbitlines_stopped());
  }

  // Keeps a part of another result.
  template <class Whole>
  Owned(Owned<Whole> &&whole, const T &part) : heap_(std::move(whole.heap_)), value_(part) {}

  const T &operator*() const { return value_; }
  const T *operator->() const { return &value_; }

 private:
  template <class>
  friend class Owned;

  std::unique_ptr<orbitlines_Heap, FreeHeap> heap_;
  T value_{};
};

// Lets a for loop run over one of the library's lists.
template <class List>
struct Items {
  List list;
  auto begin() const { return list.data; }
  auto end() const { return list.data + list.size; }
};

template <class List>
Items<List> items(List list) { return {list}; }

inline std::string_view view(const orbitlines_Text &text) { return {text.data, text.size}; }

inline std::string_view view(const orbitlines_U8Array69 &line) {
  return {reinterpret_cast<const char *>(line.data), sizeof line.data};
}

inline orbitlines_Bytes bytes(std::string_view text) {
  return {reinterpret_cast<const uint8_t *>(text.data()), text.size()};
}

inline Owned<orbitlines_Reading> read(std::string_view message) {
  return Owned<orbitlines_Reading>(orbitlines_try_read, bytes(message));
}

// Also finds lines that were wrapped, reflowed, joined or labeled.
inline Owned<orbitlines_Reading> read_unwrapped(std::string_view message) {
  return Owned<orbitlines_Reading>(orbitlines_try_read_unwrapped, bytes(message));
}

inline std::string describe(const orbitlines_Problem &problem) {
  return std::string(view(*Owned<orbitlines_Text>(orbitlines_try_describe_problem, &problem)));
}

inline std::string describe(const orbitlines_Change &change) {
  return std::string(view(*Owned<orbitlines_Text>(orbitlines_try_describe_change, &change)));
}

inline Owned<orbitlines_NamedFieldList> named_fields(const orbitlines_Elements &orbit) {
  return Owned<orbitlines_NamedFieldList>(orbitlines_try_named_fields, &orbit);
}

// Microseconds since 1970, without leap seconds.
inline int64_t epoch_time(const orbitlines_Epoch &epoch) {
  return *Owned<orbitlines_Moment>(orbitlines_try_epoch_time, &epoch);
}

inline Owned<orbitlines_Written> write(const orbitlines_NamedFieldList &fields) {
  Owned<orbitlines_WrittenOrWriteError> result(orbitlines_try_write, orbitlines_NamedFieldSlice{fields.data, fields.size});
  if (result->kind == orbitlines_WrittenOrWriteError_ok) return {std::move(result), result->ok};
  throw Refused(std::string(view(*Owned<orbitlines_Text>(orbitlines_try_describe_write_error, &result->failed))));
}

// Names and values, from JSON, XML, CSV or a database. Pass a number's own text, not a double's.
using Fields = std::vector<std::pair<std::string, std::string>>;

inline Owned<orbitlines_Written> write(const Fields &fields) {
  std::vector<orbitlines_NamedField> lent;
  for (const auto &[name, value] : fields) {
    lent.push_back({{name.data(), name.size(), 0}, {value.data(), value.size(), 0}});
  }
  return write(orbitlines_NamedFieldList{lent.data(), lent.size(), 0});
}

inline Owned<orbitlines_NamedRecordList> split_kvn(std::string_view text) {
  Owned<orbitlines_NamedRecordListOrSplitError> result(orbitlines_try_split_kvn, bytes(text));
  if (result->kind == orbitlines_NamedRecordListOrSplitError_ok) return {std::move(result), result->ok};
  throw Refused(std::string(view(*Owned<orbitlines_Text>(orbitlines_try_describe_split_error, &result->failed))));
}

}  // namespace orbitlines

#pragma GCC visibility pop
