#!/usr/bin/env node
// A fresh clone can be built and released, and the released site opens. `stet test` and
// `stet prove` can both pass when it can't, since a build and a release have checks of their own.
import assert from "node:assert";
import { execFile, execFileSync } from "node:child_process";
import { cpSync, mkdtempSync, rmSync } from "node:fs";
import { tmpdir } from "node:os";
import { join } from "node:path";
import { promisify } from "node:util";
import { chromium, chromium_flags, serve } from "./chromium.mjs";

const scratch = mkdtempSync(join(tmpdir(), "release-"));
process.on("exit", () => rmSync(scratch, { recursive: true, force: true }));

// The copy has the edits that aren't committed yet, but nothing that an earlier run has left.
const project = join(scratch, "project");
const leftovers = /^(\.git|tmp|out|site\/(tmp|dist[^/]*|node_modules))$/;
cpSync(".", project, { recursive: true, filter: (path) => !leftovers.test(path) });

// The cache starts empty, since it can keep a proof that a new machine wouldn't find.
function stet(...words) {
  const env = { ...process.env, STET_CACHE: join(scratch, "cache") };
  execFileSync("stet", words, { cwd: project, env, stdio: "inherit" });
}

// Serves a folder as plain files, and returns the page's HTML once Chromium has drawn it.
async function open_in_chromium(folder) {
  const { stdout } = await promisify(execFile)(
    chromium,
    [...chromium_flags(join(scratch, "browser")), "--dump-dom", await serve(folder)],
    { timeout: 120_000, maxBuffer: Infinity },
  );
  return stdout;
}

stet("build");

// This leaves out only the tests, which `stet test --thorough` runs as a release does.
stet("release", "--no-tests");

const page = await open_in_chromium(join(project, "site/dist"));
for (const text of [
  "2,230,000",
  "2 cages of 17 run short of oxygen",
  "The lowest is A5, with 3.23 mg/L in August calm.",
]) {
  assert(page.includes(`>${text}<`), `The released site doesn't show "${text}"`);
}
