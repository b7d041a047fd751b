// This file is generated.
import { format as format_2 } from "node:url";

const host = "example.com";

async function find_users(class_2, page_size) {
  const url = format_2({
    protocol: "https",
    host: host,
    pathname: "/users",
    query: {
      "class": class_2,
      "page-size": page_size,
    },
  });
  const response = await fetch(url);
  return response.json();
}

async function delete_2(url, fetch_2) {
  const url_2 = format_2({
    protocol: "https",
    host: host,
    pathname: "/trash",
    query: {
      "url": url,
      "fetch": fetch_2,
    },
  });
  const response = await fetch(url_2);
  return response.json();
}

async function format(response) {
  const url = format_2({
    protocol: "https",
    host: host,
    pathname: "/format",
    query: {
      "response": response,
    },
  });
  const response_2 = await fetch(url);
  return response_2.json();
}

export default {
  "find-users": find_users,
  "delete": delete_2,
  "format": format,
};
