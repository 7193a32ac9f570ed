#!/usr/bin/env node
// Answers the port Pictures in site/src/pictures.tests, since a page test can't read its own
// screenshots. Each call is a line of JSON, and so is each answer.
import { readFileSync } from "node:fs";
import { createInterface } from "node:readline";
import { inflateSync } from "node:zlib";

// A PNG stores each byte as its difference from one of these guesses.
function guess(filter, left, up, corner) {
  if (filter < 4) return [0, left, up, (left + up) >> 1][filter];
  const error = (value) => Math.abs(left + up - corner - value);
  return [left, up, corner].reduce((best, value) => (error(value) < error(best) ? value : best));
}

function readPng(path) {
  const file = readFileSync(path);
  const [width, height] = [file.readUInt32BE(16), file.readUInt32BE(20)];
  const [bitDepth, colorType, , , interlace] = file.subarray(24, 29);
  const channels = { 2: 3, 6: 4 }[colorType];
  if (bitDepth !== 8 || !channels || interlace) throw new Error(`${path} isn't plain 8-bit color`);

  const chunks = [];
  for (let at = 8; at < file.length; at += file.readUInt32BE(at) + 12) {
    if (file.toString("latin1", at + 4, at + 8) !== "IDAT") continue;
    chunks.push(file.subarray(at + 8, at + 8 + file.readUInt32BE(at)));
  }

  const packed = inflateSync(Buffer.concat(chunks));
  const stride = 1 + width * channels;
  const rows = [];
  for (let y = 0; y < height; y++) {
    const row = packed.subarray(y * stride + 1, (y + 1) * stride);
    const above = rows.at(-1) ?? Buffer.alloc(row.length);
    for (let i = 0; i < row.length; i++) {
      const [left, corner] = i < channels ? [0, 0] : [row[i - channels], above[i - channels]];
      row[i] += guess(packed[y * stride], left, above[i], corner);
    }
    rows.push(row);
  }

  return { width, height, channels, rows };
}

function medianColor({ width, height, channels, rows }, windowWidth, box) {
  const edges = [box.x, box.y, box.x + box.width, box.y + box.height];
  const [left, top, right, bottom] = edges.map((at) => Math.round((at * width) / windowWidth));
  if (left < 0 || top < 0 || right > width || bottom > height) {
    throw new Error(`${JSON.stringify(box)} is off the screen`);
  }

  const [r, g, b] = [0, 1, 2].map((channel) => {
    const values = [];
    for (const row of rows.slice(top, bottom)) {
      for (let x = left; x < right; x++) values.push(row[x * channels + channel]);
    }
    return values.sort((a, b) => a - b)[values.length >> 1];
  });
  return { r, g, b };
}

function answer(call) {
  if ("reset" in call) return null;
  const [name, windowWidth, boxes] = call.args;
  const picture = readPng(`tmp/screenshots/${name}.png`);
  return boxes.map((box) => medianColor(picture, windowWidth, box));
}

for await (const line of createInterface({ input: process.stdin })) {
  try {
    console.log(JSON.stringify({ ok: answer(JSON.parse(line)) }));
  } catch (error) {
    console.log(JSON.stringify({ stop: error.message }));
  }
}
