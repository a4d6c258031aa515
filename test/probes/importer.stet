// A program that relies on what the package proves. test/importer.sh proves it as a project of its
// own.

must not panic

import posit

fn main() {
  samples = [1.0, F64(Env.args().size)]
  Console.print("{posit.report(samples, :relative(0.1))}")
}
