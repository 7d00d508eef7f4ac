# Builds the C++ caller and its tests against the library in dist/c.
CXXFLAGS = -std=c++17 -O2 -Wall -Wextra -Werror -iquote dist/c
LIBRARY = dist/orbitlines_rt.o dist/orbitlines_try.o dist/c/liborbitlines.a

dist/orbit: hosts/cpp/orbit.cpp hosts/cpp/orbitlines.hpp $(LIBRARY)
	$(CXX) $(CXXFLAGS) $< $(LIBRARY) -pthread -o $@

dist/tests: hosts/cpp/tests.cpp hosts/cpp/orbitlines.hpp $(LIBRARY)
	$(CXX) $(CXXFLAGS) -g -fsanitize=address,undefined -fno-sanitize-recover=all $< $(LIBRARY) -pthread -o $@

# README.md's example, which test/readme.py copies here.
dist/readme: dist/readme.cpp hosts/cpp/orbitlines.hpp $(LIBRARY)
	$(CXX) $(CXXFLAGS) -iquote hosts/cpp $< $(LIBRARY) -pthread -o $@

dist/%.o: dist/c/%.c dist/c/liborbitlines.a
	$(CC) -O2 -c $< -o $@
