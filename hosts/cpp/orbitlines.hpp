// C++17 over the library's C header. A result frees itself, and a call that stops throws.
// Calls share nothing, so any number of threads may make them at once.
#pragma once

#include <memory>
#include <stdexcept>
#include <string>
#include <string_view>

#include "orbitlines.h"

namespace orbitlines {

// The library couldn't finish a call, as when memory runs out. Later calls aren't affected.
struct Stopped : std::runtime_error {
  using std::runtime_error::runtime_error;
};

// A result, along with all the memory that its lists and texts point into.
template <class T>
class Owned {
 public:
  template <class Call, class... Arguments>
  explicit Owned(Call call, Arguments... arguments) : heap_(new orbitlines_Heap{}) {
    if (call(heap_.get(), arguments..., &value_) != orbitlines_RETURNED) throw Stopped(orbitlines_stopped());
  }

  const T &operator*() const { return value_; }
  const T *operator->() const { return &value_; }

 private:
  struct Free {
    void operator()(orbitlines_Heap *heap) const {
      orbitlines_free_heap(heap);
      delete heap;
    }
  };

  std::unique_ptr<orbitlines_Heap, Free> heap_;
  T value_{};
};

// Lets a for loop run over one of the library's lists.
template <class List>
struct Items {
  List list;
  auto begin() const { return list.data; }
  auto end() const { return list.data + list.size; }
};

template <class List>
Items<List> items(List list) { return {list}; }

inline std::string_view view(const orbitlines_Text &text) { return {text.data, text.size}; }

inline std::string_view view(const orbitlines_U8Array69 &line) {
  return {reinterpret_cast<const char *>(line.data), sizeof line.data};
}

inline orbitlines_Bytes bytes(std::string_view text) {
  return {reinterpret_cast<const uint8_t *>(text.data()), text.size()};
}

inline Owned<orbitlines_Reading> read(std::string_view message) {
  return Owned<orbitlines_Reading>(orbitlines_try_read, bytes(message));
}

inline std::string describe(const orbitlines_Problem &problem) {
  return std::string(view(*Owned<orbitlines_Text>(orbitlines_try_describe_problem, &problem)));
}

}  // namespace orbitlines
