#!/usr/bin/env node
// The site can be built from a fresh clone. `stet test` and `stet prove` can both pass when it
// can't, since a build also proves the guards in the library code that the page uses.
import { execFileSync } from "node:child_process";
import { cpSync, mkdtempSync, rmSync } from "node:fs";
import { tmpdir } from "node:os";
import { join } from "node:path";

const scratch = mkdtempSync(join(tmpdir(), "release-"));
process.on("exit", () => rmSync(scratch, { recursive: true, force: true }));

// The copy has the edits that aren't committed yet, but nothing that an earlier run has left.
const project = join(scratch, "project");
const leftovers = /^(\.git|tmp|out|site\/(tmp|dist[^/]*|node_modules))$/;
cpSync(".", project, { recursive: true, filter: (path) => !leftovers.test(path) });

// The cache starts empty, since it can keep a proof that a new machine wouldn't find.
function stet(...words) {
  const env = { ...process.env, STET_CACHE: join(scratch, "cache") };
  execFileSync("stet", words, { cwd: project, env, stdio: "inherit" });
}

stet("build");
